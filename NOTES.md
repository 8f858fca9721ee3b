# Notes

## Rules that must always hold
README.md's "Limits" has the known cases in which rules 1, 3, 6, 9, 11, 14 and 15 fall short.

1. No account number or amount ever loses a significant digit.
2. The wage total and the worker count are identical before and after.
3. The command never guesses. If my examples fit two mappings, it names the doubtful field and asks for another example.
4. Every record is rearranged the way that my examples were.
5. Nothing is written until I've approved the reading.
6. I get the whole file, with its headers and trailers, or none of it, and my own files, the control file among them, are never overwritten by it or by the old file that's kept.
7. No saved file pays an account that has no digit from 1 to 9.
8. A saved file has at least one worker.
9. Every count and total in a saved header or trailer is exactly that of the lines saved in that file. One that doesn't fit is never cut.
10. The workers' lines are byte for byte what they'd be without `--control`.
11. With `--keep`, whatever stops the run, even a power cut, the old file is still whole, in OUT or in FILE.
12. The new OUT is byte for byte what it would be without `--keep`.
13. A decimal that no example has shown is never sent.
14. With `--keep`, the file that's kept is the very one that's replaced.
15. Its copy, even while it's a draft, is never open to more people than the old file is.

## Other rules
- The clerk's choice of kind says whether an account's leading zeros count. A provider may pad an `account` with zeros, though `0123` and `123` then get the same columns.
- A field only gets the columns that some example has filled, since no example can show whether `00001234` is an eight-digit amount, or the fixed text `00` and a six-digit one. A doubt about padding is raised when a payroll record needs more columns, or padding that no example shows. A doubt about which field goes where is raised at once, whatever the payroll holds.
- A provider may pad with spaces on either side, or with zeros before a number or an account. It may write money with a period, a comma or implied decimals, always with the source's number of decimals. If the source has no column for a whole part, the provider's `0.` is read as fixed text.
- If several payroll lines need more decimals than the examples, the one that's asked for is the first that needs the most. An example of 12.05 shows both decimals, and so covers 13.50.
- The provider's record has to hold the wage, and one of the accounts if the source has any.
- An account or an amount that's the same in every example is in doubt if the fixed text has any of its digits from 1 to 9, since that text could be a mangled copy of it. If it varies and the provider's part of it doesn't, as with accounts that end alike, only the reading shows that.
- Columns count bytes. Text that's valid UTF-8 is cut between characters.
- Spaces on either side of a source value are padding.
- A number has no sign or thousands separator. A number or an account that's sent can't be blank, and a wage has at most 18 significant digits.
- A payroll record is bad if an account that's sent has no digit from 1 to 9, even one that's longer than the examples show. Nothing else about an account is judged, and an example isn't held to this. A wage of zero is sent.
- Any payroll line that the command asks for is accepted as an example, if it's copied from the payroll and the provider keeps its digits and decimals. As in the payroll, an example's field that isn't sent may be blank or hold something other than its kind. A payroll wage with too many digits is a bad record, and isn't asked for.
- A field that's bad in some example can't be sent. If no reading fits without such fields, or none that holds the wage and an account, the examples are refused. The message names each of those fields with its first bad line, and then what didn't fit, since the cause may be another mistake.
- Examples that no reading fits, or none that holds the wage and an account, are refused even if a field has no digit from 1 to 9, or has the same digits as another.
- Two fields have the same digits whatever else is among them, so `05.00`, `5-00` and `A500` all match `500`. The one that's sent may be of any kind. They don't match just because neither ever has a digit from 1 to 9. They're in doubt even if neither is ever bad, or both are sent, and a made-up example in which they differ ends the doubt.
- A field that's bad in every example is refused, since that points to a mistake in the fields file.
- A record with a tab or any other byte below a space is refused. The first bad record stops the conversion.
- Payroll lines may end with LF or CR LF, and the last needs no ending. Empty lines and a byte-order mark are passed over. Every output line ends as the provider's lines in the examples do.
- No header or trailer line is looked for in the payroll. OUT has just those that the control file gives, and "Before" and "After" count only workers.
- A control file needs at least one header or trailer, and each needs at least one byte of text. A `}` outside a slot is ordinary text. Text and values are copied as bytes, and needn't be UTF-8.
- A name may be in several slots, and its value has to suit each. A `--set` is unused if there's no control file, or if its name is `count`, `lines` or `total`.
- A total with implied decimals needs only its significant digits, so 0.05 fits `{total 1}`.
- The fields and the examples are judged first, then the control file and then the values, all before the reading. A slot that's too narrow is reported last, after a payroll that's bad, empty or needs another example.
- A pipe is accepted as the payroll, and one that ends between two lines looks finished. Only the printed count shows that it was cut short.
- A payroll with no records, even a pipe or a file of empty lines, is a bad payroll. As with any other, that's said after the reading and the question.
- Each record counts as one worker, even if two are alike.
- A payroll file that's edited or replaced after the command opens it, even while the question waits, is refused. That's judged by its size, its modification time and which file its name leads to. An edit that keeps all three isn't noticed, and can give a mix of old and new records.
- An existing output file is replaced, once the whole payroll has been converted.
- With `--keep FILE`, the old file is copied to FILE just before it's replaced. So a payroll that's bad or needs another example, or a slot that's too narrow, is reported ahead of a FILE that can't be written. A change to the payroll once the copy has begun doesn't stop the run, since it has all been read. If there's no old file, FILE isn't looked at.
- Which folder and name the new file goes to is settled as the conversion begins. With `--keep`, a file that's put there while the payroll converts is the one that's kept. If OUT's link or folder changes once the old file has been opened, the run goes on, since that file is still the one that's replaced. If that file itself changes just after FILE has been replaced, the run ends with exit 2 and OUT is left alone, but FILE has the copy.
- FILE counts as one that can't be written if it's one of the inputs (rule 6), or if it's OUT itself, a pipe or a device such as /dev/null (rule 11). That goes for any name or link that leads to them, even a hard link.
- If FILE is a link, the file that it leads to gets the old file, and the link stays. FILE's folder isn't created, and a FILE that's read-only isn't replaced.
- The permissions that FILE gets are the old file's group, its access list and its bits for reading, writing and running. FILE counts as one that can't be written if its disk ignores those, and would let more people read or write it.
- Two runs with `--keep` take turns at an old file, so the second keeps the first one's output. They don't if there's no old file or the disk has no locks, and a run without `--keep` never waits. Then a run with `--keep` that sees the file change under it ends with exit 2, and otherwise the last to finish wins.
- A run that's interrupted or killed can leave a hidden, partial draft beside the output or FILE. The next run that saves that file removes it if it can, but one that was written beside another run's may stay until it's deleted by hand.

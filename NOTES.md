# Notes

## Rules that must always hold
README.md's "Limits" has the known cases in which rules 1, 3, 6, 9 and 10 fall short.

1. No account number or amount ever loses a significant digit.
2. The wage total and the worker count are identical before and after.
3. The command never guesses. If my examples fit two mappings, it names the doubtful field and asks for another example.
4. Every record is rearranged the way that my examples were, and a decimal that none of them has shown is never sent.
5. Nothing is written until I've approved the reading.
6. I get the whole file, with its headers and trailers, or none of it. My own files, the control file among them, are never overwritten by it or by the old file that's kept.
7. No saved file pays an account that has no digit from 1 to 9.
8. A saved file has at least one worker.
9. Every count and total in a saved header or trailer is exactly that of the lines saved in that file. One that doesn't fit is never cut.
10. With `--keep`, the very file that's replaced is still whole, in OUT or in FILE, whatever stops the run, even a power cut. Its copy, even as a draft, is never open to more people than it is.

## Other rules

### Records
- Spaces on either side of a value are padding. A number has no sign or thousands separator, and a wage has at most 18 significant digits. A number or an account that's sent can't be blank, though a wage may be zero. A field that isn't sent may hold anything. Text that's valid UTF-8 is cut between characters.
- Lines end with LF or CR LF, and the last needs no ending. Empty lines and a byte-order mark are passed over, and any other byte below a space is refused. Every output line ends as the provider's do in the examples.
- The first bad record stops the conversion. A bad record is never asked for as an example, and any line that is asked for is accepted as one, if the provider keeps its digits and decimals.

### Readings
- A provider may pad with spaces on either side, or with zeros before a number or an account. It may write money with a period, a comma or implied decimals, always as many as the source has. If the source has no column for a whole part, the provider's `0.` is read as fixed text.
- A field only gets the columns that some example has filled, since `00001234` could be an eight-digit amount, or the fixed text `00` and a six-digit one.
- The examples are refused if no reading fits, or none that holds the wage and, if the source has any, an account. That comes ahead of the doubts about zeros and twins below. An example's account needs no digit from 1 to 9.
- A field that's bad in some example can't be sent, and a refusal names each such field with its first bad line before it says what didn't fit. One that's bad in every example is refused, as a mistake in the fields file.

### Doubts
Doubts about which field goes where are raised before the reading, whatever the payroll holds. They include the first three of these.
- **Zeros.** A number, an amount or an account that isn't sent is in doubt unless some example has a good value for it with a digit from 1 to 9. The kind `skip` ends the doubt too.
- **Twins.** A number, an amount or an account is in doubt if it has the same digits in every example as a field of any kind that's sent. Both are named, even if neither is ever bad or both are sent, and a made-up example in which they differ ends the doubt. Only digits count, without leading zeros, so `05.00` and `A500` match `500`, and a bad value counts as zero. Two fields that are always zero aren't twins.
- **Unchanging values.** An account or an amount that's the same in every example is in doubt if the fixed text has any of its digits from 1 to 9.
- **Payroll values.** A value that needs more columns or decimals than the examples show, or padding that none shows, is in doubt. But if the provider has no room for it, and it isn't text, the record is bad. The line that's asked for is the first that needs the most. Zeros at the end don't count, so 12.50 needs one decimal, and an example of 12.05 covers it.

### Headers and trailers
- A control file needs at least one header or trailer, each with some text. Empty lines and lines that start with `#` are passed over, and a `}` outside a slot is ordinary text. Text and values are copied as bytes, and needn't be UTF-8.
- Each `--set` is given once, has to be used, and has to suit every slot of its name. `count`, `lines` and `total` can't be set.
- A total with implied decimals needs only its significant digits, so 0.05 fits `{total 1}`.
- The reading shows these lines for approval, and they're printed again as saved. "Before" and "After" count only workers, and no header or trailer is looked for in the payroll.

### Saving and keeping
- Faults are reported in this order: the fields and the examples, the control file, the values, and then, after the question, a payroll that's bad, empty or needs another example, a slot that's too narrow, and a FILE that can't be written.
- A payroll file that's edited or replaced after it's opened is refused, even while the question waits, unless the old file's copy has begun.
- If OUT or FILE is a link, it's followed, and stays.
- The place that the new file goes to is settled as the conversion begins, and the old file is whichever is there once it ends. If OUT then leads to another file, or the old file changes while it's copied, that's exit 2 and neither OUT nor FILE changes. Once the old file is open, OUT's link or folder may change. If that file changes just after FILE is replaced, that's exit 2, and only FILE has changed.
- FILE can't be written if it's read-only, in a missing folder, a pipe or a device, or if any name or link makes it OUT or an input. It gets the old file's group, access list and mode, and can't be written if its disk would let more people read or write it. If there's no old file, as with /dev/null, FILE isn't looked at.
- Runs with `--keep` take turns at an old file, so the second keeps the first one's output. They don't if the disk has no locks, and a run without `--keep` never waits. Then one that keeps and sees the file change ends with exit 2, and otherwise the last to finish wins.

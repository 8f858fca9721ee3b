# Notes

## Open questions
- **Is an account number's leading zero significant?** The spec doesn't say, so the clerk does. In an `account` field it is, and it's never dropped. In a `numeric_account` field it's padding. But a provider that pads with zeros gets the same columns for the accounts `0123` and `123`. That's allowed, since the examples show it. The alternative is to refuse such a provider for an `account` field.
- **When is a doubt about padding raised?** No example can show whether `00001234` is an eight-digit amount, or the fixed text `00` and a six-digit one. So a field only gets the columns that some example has filled, and the command asks for another example when a payroll record needs more, or needs padding that no example shows. A doubt about which field goes where is always raised at once, whatever the payroll holds.
- **Do providers want header or trailer lines?** The spec speaks only of records, so none is read or written.
- **Should a pipe be accepted?** It is, and one whose writer dies between two lines looks finished. Only the printed count shows that. The alternative is to have the clerk give the expected count.
- **Should any touch to the payroll stop the run?** An edit that keeps its size and puts its modification time back isn't noticed, so one made during the conversion can give a mix of old and new records. The file's change time would show it, but would also refuse a payroll whose permissions or attributes changed while the question waited.

## Rules that must always hold
1. No account number or amount ever loses a significant digit.
2. The wage total and the worker count are identical before and after.
3. The command never guesses. If my examples fit two mappings, it names the doubtful field and asks for another example.
4. Every record is rearranged the way that my examples were.
5. Nothing is written until I've approved the reading.
6. I get the whole converted payroll or none of it, and my own files are never overwritten by it.
7. No saved file pays an account that has no digit from 1 to 9.
8. A saved file has at least one worker.

## Other rules
- A provider may pad with spaces on either side, or with zeros before a number or an account. It may write money with a period, a comma or implied decimals, always with the source's number of decimals. If the source has no column for a whole part, the provider's `0.` is read as fixed text.
- The provider's record has to hold the wage, and one of the accounts if the source has any.
- An account or an amount that's the same in every example is in doubt if the fixed text has any of its digits from 1 to 9, since that text could be a mangled copy of it. If it varies and the provider's part of it doesn't, as with accounts that end alike, only the reading shows that.
- Columns count bytes. Text that's valid UTF-8 is cut between characters.
- Spaces on either side of a source value are padding.
- A number has no sign or thousands separator. A number or an account can't be blank, and a wage has at most 18 significant digits.
- A payroll record is bad if an account that's sent has no digit from 1 to 9, even one that's longer than the examples show. Nothing else about an account is judged, and an example isn't held to this. A wage of zero is sent.
- Any payroll line that the command asks for is accepted as an example. In both, a field that isn't sent may be blank or hold something other than its kind. A payroll wage with too many digits is a bad record, and isn't asked for.
- A field that's bad in some example can't be sent. If no reading fits without such fields, or none that holds the wage and an account, the examples are refused. The message names each of those fields with its first bad line, and then what didn't fit, since the cause may be another mistake.
- A field that's bad in every example is refused, since that points to a mistake in the fields file.
- A record with a tab or any other byte below a space is refused. The first bad record stops the conversion.
- Payroll lines may end with LF or CR LF, and the last needs no ending. Empty lines and a byte-order mark are passed over. Every output line ends as the provider's lines in the examples do.
- A payroll with no records, even a pipe or a file of empty lines, is a bad payroll. As with any other, that's said after the reading and the question.
- Each record counts as one worker, even if two are alike.
- A payroll file that's edited or replaced after the command opens it, even while the question waits, is refused. That's judged by its size, its modification time and which file its name leads to.
- An existing output file is replaced, once the whole payroll has been converted.
- A run that's interrupted or killed can leave a hidden, partial draft beside the output. The next run that saves that output removes it.

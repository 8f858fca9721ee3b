# Notes

## Open questions
- **Is an account number's leading zero significant?** The spec doesn't say, so the clerk does. In an `account` field it is, and it's never dropped. In a `numeric_account` field it's padding.
- **When is a doubt about padding raised?** No example can show whether `00001234` is an eight-digit amount, or the fixed text `00` and a six-digit one. So a field only gets the columns that some example has filled, and the command asks for another example when a payroll record needs more, or needs padding that no example shows. A doubt about which field goes where is always raised at once, whatever the payroll holds.
- **Do providers want header or trailer lines?** The spec speaks only of records, so none is read or written.

## Rules that must always hold
1. No account number or amount ever loses a significant digit.
2. The wage total and the worker count are identical before and after.
3. The command never guesses. If my examples fit two mappings, it names the doubtful field and asks for another example.
4. Every record is rearranged the way that my examples were.
5. Nothing is written until I've approved the reading.
6. I get the whole converted payroll or none of it, and my own files are never overwritten by it.

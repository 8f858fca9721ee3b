# Payroll File Rearranger

Learns a payment provider's fixed-width record from a few examples, shows its reading for approval, and converts a whole payroll with SIMD byte shuffles. Twenty million 74-column records (1.5 GB) take about 0.7 seconds and 3.6 MB on four cores, which is about as fast as the test machine's disk can save them.

    stet build -o tmp/rearrange
    tmp/rearrange demo/fields.txt demo/bank-examples.txt demo/payroll.txt tmp/bank.txt

```
The provider's records have 61 columns, and end with LF:
      1-2  fixed text "CR"
      3-4  2 zeros
     5-16  account (from 34-45), padded with zeros before
    17-20  4 zeros
    21-28  net (from 66-74), with 2 implied decimals, padded with zeros before
    29-31  fixed text "BDT"
    32-49  name (from 6-29), padded with spaces after, cut short if it's longer
    50-55  fixed text "WAGES/"
       56  1 zero
    57-61  id (from 1-5), padded with zeros before
Not sent: section, phone, gross
Convert the payroll this way? [y/N] y
Before: 8 workers, wage total 189,747.10
After:  8 workers, wage total 189,747.10
```

`--yes` approves without asking. Use demo/mobile-examples.txt for a second provider, or demo/doubtful-examples.txt to see it ask whether a column is `gross` or `net`.

## The fields
Name each source field in order, as `NAME WIDTH KIND` (see demo/fields.txt). A width is 1 to 999 bytes.

| Kind | What it holds |
|-|-|
| `text` | Words, such as a name. Only this kind can be cut short, and only if an example is. |
| `code` | Text that's never cut, such as a date. |
| `account` | An account or phone number. Its leading zeros count. |
| `numeric_account` | An account number whose leading zeros are only padding. |
| `number` | Any other whole number. |
| `amount D` | Money with D decimals. If 12.50 is written `1250`, D is `2`. If it has a point, D is `.2` or `,2`. |
| `wage D` | The one amount that's totalled. |
| `skip` | Filler, or anything else that's never sent. |

In the payroll, an account that's sent must have a digit from 1 to 9, so `N/A`, `CASH` or all zeros stops the conversion. That catches most closing total lines, but one with such a digit in every account that's sent still looks like a worker, and is paid.

Only whole fields move, so to reorder a date, name its year, month and day separately.

## The examples
Write a source record on one line and the provider's version on the next, keeping any trailing spaces. Two examples are usually enough: one with the longest values and every decimal, and one with short values, with every field different from the others and starting differently in each. They can be made up, and a long text tells the most if it has only letters from A to Z.

If they fit two mappings, the command names the doubtful fields and asks for another example. It also asks if the payroll has a longer value than any example, needs padding that none shows, or has a wage or an amount to send that needs more decimals than it does in any example. Then it quotes the payroll line to use. Zeros at the end don't count, so 12.50 needs one decimal, and a round payroll needs none.

A provider has to keep the source's decimals. One that takes whole taka can seem to fit round examples, and then gets only round payrolls. An example with paisa is refused.

As in the payroll, a field that isn't sent may be blank in an example, or hold something other than its kind. A field that's bad in any example can't be sent, and one that's bad in all of them is taken for a mistake in the fields file.

A number, an amount or an account that isn't sent is in doubt, unless some example has a good value for it with a digit from 1 to 9. Otherwise whatever the provider writes for "none" would pass for fixed text. Give such an example, or make its kind `skip` if it's never sent.

A number, an amount or an account is also in doubt if it has the same digits as a field that's sent in every example, leading zeros apart and taking a bad value as zero. A bonus of blank and 500 could be what the provider writes, as well as a fine of 0 and 500. Both are named, so give an example in which they differ.

## Headers and trailers
`--control FILE` names the lines that go before and after the workers. With `--control demo/bank-control.txt --set date=20270107`, the demo's bank gets two:

    header HDRACME{date 8}{count 6}       HDRACME20270107000008
    trailer TRL{count 6}{total 13}        TRL0000080000018974710

Each line of the file is `header` or `trailer`, one space, and some text, which keeps all its spaces. Empty lines and lines that start with `#` are passed over. `{{` writes one `{`, and any other `{` opens a slot, which is 1 to 999 bytes wide.

| Slot | What it holds |
|-|-|
| `{count 6}` | The number of workers. |
| `{lines 6}` | The number of lines in OUT, with headers and trailers. |
| `{total 13}` | The wage total, with its decimals implied. `{total 13 .}` or `{total 13 ,}` writes that point, if the wage has decimals. |
| `{date 8}`, or any other name in letters from a to z | The value of `--set date=VALUE`, which has to fill the slot exactly. Each value is given once, and has to be used. |

Numbers are padded with zeros. If a slot ends with `spaces`, as in `{total 13 . spaces}`, a number gets spaces before it, and a value may be shorter and gets spaces after it. A number that doesn't fit is never cut, and nothing is saved.

The reading shows these lines for approval, and they're printed again as saved. The payroll itself has no header or trailer.

## Keeping the old file
With `--keep FILE`, the file that OUT replaces is first copied to FILE, with its permissions, in place of whatever FILE held. The copy is never open to more people than the old file is, even while it's being made. If OUT or FILE is a link, it's followed, and stays. The last line printed is `Kept the old file as FILE`, or `No old file to keep` if OUT is new or is /dev/null.

FILE changes only once the whole payroll has been converted, and OUT only once FILE has been saved and synced. If FILE can't be written, or is one of the inputs or OUT itself, that's exit 2, and OUT stays as it was. The file that's kept is the very one that's replaced: if OUT's link or folder is changed to lead to another file during the conversion, or the old file changes while it's copied, that's exit 2 too, and neither OUT nor FILE changes. FILE holds just one old file, so give each run a new name to keep them all.

## Limits
Check the reading and the printed totals, since most of these end with exit 0.

What's sent:
- **Part of a value can pass for fixed text.** If a provider takes only the end of a number or an account, and that's the same in every example, everyone gets it: with 2026 as `26` in each, 2027 goes out as `26`. Only "Not sent" shows it.
- **An account only needs a digit from 1 to 9.** A spreadsheet's `1.23E+11`, `TBD 2027` and `CASH-1` are all paid. A provider that pads with zeros gets `123` and `0123` alike.
- **Extra or missing workers show only in the totals.** A closing total line with a count in the account's columns is paid, a payroll that's given twice pays everyone twice, and a pipe that ends early between two lines is saved.
- **`{total}` has the source's decimals.** If wages are whole taka and the provider adds `00` to each, write `{total 8}00`, or the total is a hundredth of the lines'.
- **An edit that keeps the payroll's size and modification time** isn't noticed.
- **Text that isn't valid UTF-8** may be cut inside a character, as when the source has already cut a name inside one. A payroll line that has such text is quoted with `�`, so copy it from the payroll and not from the message.

Your files:
- **A payroll that's piped in can be overwritten,** as by `cat p | rearrange … /dev/stdin p`.
- **A provider's file can pass for a payroll,** if it has the same width and only digits. With PAYROLL and OUT the wrong way round, that replaces the real payroll.
- **A second `--control` or `--keep` silently replaces the first.**
- **An interrupted run can leave wages in a hidden draft,** named like `.out.….saving~`, beside OUT or FILE. The next save of that file usually removes it, but one from runs that overlapped can stay until you delete it.

With `--keep`:
- **Repeating a command loses the file that was sent,** since FILE then gets the first run's output. Look at OUT and FILE before you repeat one that ended with exit 2.
- **It waits without a word** while any other program has OUT locked.
- **A file that's put at OUT in the instant before it's replaced is lost.** So if there's no old file, two runs at once can both say so, and one's output is lost.
- **FILE's folder isn't synced if you may write it but not read it.** If OUT is on another disk, a power cut can then lose the old file.
- **Only the old file's own permissions are copied.** If it's private only because of its folder, put FILE in such a folder too.

## Exit codes
0 converted, 1 a mistake in a file's contents, a payroll with no records or a slot that's too narrow, 2 a wrong argument or value, a file that can't be read or written, or an OUT that changes under `--keep`, 3 another example is needed, 4 not approved. With 2, OUT may already hold the whole new file, if only its last sync or the printing of the totals failed, and FILE may already hold the old one.

## Speed
Records go through in batches. One pass finds the least and greatest byte in each of a batch's columns. That checks the lines, and often shows that one shuffle serves a field in every record. A payroll file of over about 1 MB is shared among three cores, while a fourth syncs the output. A pipe, or an OUT that's a link, gets one core. `--keep` adds the time that it takes to copy the old file, and no memory to speak of.

    python3 bench/payroll.py 20000000 > tmp/payroll
    sh bench/time.sh tmp/payroll tmp/out tmp/rearrange

## How sure it is
The proofs start from the fields, the examples, the control file and its values as the command has parsed them. They stop before the workers' lines are handed to the output file, and don't follow the cores as they work together. What they say about a conversion supposes that it succeeds, and that the payroll doesn't change while it's read.

They don't show that a field that's left out should be, so check the reading's "Not sent" line. If the provider does something that the command doesn't know, such as dropping the decimals or part of an account, a wrong reading can still fit the examples.

Proved, of the vector code that converts the payroll as well as the plain code:
- **No digit is lost from a field that's sent.** A number's digits spell the same number as in its record, with any point in its place. An account, a code or a text is there whole, with only its padding around it. Every other column holds the fixed text. The exception is a text that the reading says is "cut short if it's longer". Its values, even the short ones, are only proved not to spill out of its columns.
- **Each record is taken once,** and makes one line, in order. On one core, "Before" and "After" are the count and the wage total of the whole payroll. On several, each record is in just one core's share, each share's totals are right, and the shares get places in the output that follow one another. Adding up the shares' totals is only tested.
- **Each account that's sent has a digit from 1 to 9,** in its record and in the provider's columns. That the reading sends an account at all is only tested.
- **No wage or amount is sent with more decimals than it has in some example,** not counting zeros at the end.
- **A number, an amount or an account is left out only if some example has a good value for it with a digit from 1 to 9.**
- **There's at least one worker,** so a payroll with no records is never converted.
- **Headers and trailers have the same count and total as "After".** Each is one line, with its text as given. A slot's digits spell the whole count, number of lines or wage total, with any point in its place. The headers exactly fill the room that's left for them.
- **It never guesses between two readings.** If two fit the examples and differ in where or how a field is written, the command stops and names that field. It may refuse the examples instead, if one has a bad field and neither reading holds both the wage and an account. A reading here is made of fixed text and of fields that are good in every example, with no more columns, padding or decimals than some example shows. The `0.` before an amount with no whole part counts as fixed text (see NOTES.md).
- **Nothing is written until the reading is approved,** and the mapping, headers and trailers that are used are those that the reading describes. OUT is written only if a check made after the approval finds that it's none of the inputs, which include the control file. That check can't see which file a pipe comes from.
- **FILE is written only with `--keep`,** after the approval, and only if a check finds that it's neither an input nor OUT. Keeping succeeds only if no old file was found, or the copy succeeded, and a last look at where the new file goes found just that file, or nothing. That it looks in the right place, what the copy holds, and that it's made after the conversion and before OUT is replaced, are only tested.

Checked on every run, and the output is saved only if these hold:
- The learned mapping gives back every example.
- The worker count and the wage total of the converted bytes agree with the source's. The code that counts and adds them is proved.
- The records, their line endings and any byte-order mark add up to the payroll's size.
- On several cores, the shares are added in order, and the output's size, before its trailers, is that of its headers and its workers' lines.
- The payroll's size, modification time and file are the same as when it was opened. An edit that keeps all three isn't noticed.

Only tested:
- Good records and good examples are accepted, and a bad record's message names the right line.
- What the columns of a text that may be cut hold, for any worker.
- An account or an amount that's the same in every example isn't sent for everyone as mangled fixed text.
- A number, an amount or an account that has the same digits as a field that's sent is asked about.
- Giving the examples that are asked for settles the doubts, and a payroll line that's asked for is accepted as one.
- A value that needs more columns, padding or decimals than the examples show gets a request for another example. That it isn't converted is proved, unless it's a cut text.
- Learning never converts a record differently from the provider. This uses generated layouts and a separate model, and a script compares a million records with awk's.
- A number that fits its slot is accepted, and gets spaces and not zeros if the slot asks for them.
- Parsing the fields, the examples, the control file and its values, the words of the reading and that they're printed, reading the clerk's answer, and printing the totals, headers and trailers.
- On one core, or however several take turns, the saved file has each line once, in its place, and the workers' lines are the same with a control file as without.
- After a kill, a power cut or a failing disk, the output is the old file or the whole new one.
- With `--keep`, FILE gets the old file's bytes and permissions, OUT gets the same bytes as without it, and exit 1, 3 or 4 changes neither. After a kill, a power cut or a failing disk, the old file is whole in one of them.
- Whenever OUT's link or folder changes, the file that's kept is the one that's replaced, or else neither changes.
- The copy's mode and group never open it to more people than the old file's do.
- Two runs with `--keep` that replace the same file at once act as if one ran after the other.

# Payroll File Rearranger

A payroll office has to send the same wages to several payment providers, and each wants the columns in different places. This command learns a provider's record from a few examples, and shows you its *reading* of them. Once you approve that, it converts the whole payroll and prints the worker count and the wage total. If the examples leave any doubt, it asks for another.

## Convert a payroll
The files below are in demo/, so you can run these commands from this folder.

**1. Name the payroll's fields,** in order, each with its width in bytes and its kind. This is demo/fields.txt:

```
# name   width  kind     decimals
id       5      number
name     24     text
section  4      code
account  12     account
phone    11     account
gross    9      amount   2
net      9      wage     2
```

**2. Give some examples.** Write a payroll record on one line and the provider's version on the next, keeping any spaces at the end. This is demo/bank-examples.txt:

```
00417Rahima Khatun           SEW 0012345678  01711234567001482550001376050
CR00000012345678000001376050BDTRahima Khatun     WAGES/000417

10233Mohammad Abdur Rahman   QA  73005521098401819876543012104000011850075
CR00730055210984000011850075BDTMohammad Abdur RahWAGES/010233

00058Li Na                   CUT 4400917     01552003114000098000000091520
CR00000004400917000000091520BDTLi Na             WAGES/000058
```

Two are usually enough, and they can be made up. Give one the longest values and every decimal, and the other short values. Make each field unlike the others and start it differently in each example, and fill a long text with letters from A to Z.

**3. Build the command, and run it** with the fields, the examples, the payroll and the file to save, which is called OUT.

```
stet build -o tmp/rearrange
tmp/rearrange demo/fields.txt demo/bank-examples.txt demo/payroll.txt tmp/bank.txt
```

**4. Check the reading,** above all its "Not sent" line, and type `y`. With `--yes`, you aren't asked.

```
The provider's records have 61 columns, and end with LF:
      1-2  fixed text "CR"
      3-4  2 zeros
     5-16  account (from 34-45), padded with zeros before
    17-20  4 zeros
    21-28  net (from 66-74), with 2 implied decimals, padded with zeros before
    29-31  fixed text "BDT"
    32-49  name (from 6-29), padded with spaces after, cut short if it's longer
    50-55  fixed text "WAGES/"
       56  1 zero
    57-61  id (from 1-5), padded with zeros before
Not sent: section, phone, gross
Convert the payroll this way? [y/N] y
Before: 8 workers, wage total 189,747.10
After:  8 workers, wage total 189,747.10
```

The bank's file is now tmp/bank.txt. To check a payroll without saving it, give /dev/null as OUT.

If the command asks for another example, it names the doubtful field and says what to add, or quotes the payroll line to use. Add that example and run it again. You can try this with demo/doubtful-examples.txt. [NOTES.md](NOTES.md) has the exact rules.

## Kinds of field
| Kind | What it holds |
|-|-|
| `text` | Words, such as a name. Only this kind can be cut short, and only if an example is. |
| `code` | Text that's never cut, such as a date. |
| `account` | An account or phone number. Its leading zeros count. |
| `numeric_account` | An account number whose leading zeros are only padding. |
| `number` | Any other whole number. |
| `amount D` | Money with D decimals. If 12.50 is written `1250`, D is `2`. If it has a point, D is `.2` or `,2`. |
| `wage D` | The one amount that's totalled. |
| `skip` | Filler, or anything else that's never sent. |

A field is 1 to 999 bytes wide. Only whole fields move, so to reorder a date, name its year, month and day separately.

## Headers and trailers
`--control FILE` gives the lines that go before and after the workers. Each line of that file is `header` or `trailer`, one space, and some text, which keeps its spaces. With `--control demo/bank-control.txt --set date=20270107`, the lines on the left are saved as on the right:

    header HDRACME{date 8}{count 6}       HDRACME20270107000008
    trailer TRL{count 6}{total 13}        TRL0000080000018974710

| Slot | What it holds |
|-|-|
| `{count 6}` | The number of workers, in 6 columns. A slot can have 1 to 999. |
| `{lines 6}` | The number of lines in OUT, with headers and trailers. |
| `{total 13}` | The wage total. `{total 13 .}` or `{total 13 ,}` writes that point, if the wage has decimals. |
| `{date 8}`, or any other name in letters from a to z | The value of `--set date=VALUE`, which has to fill the slot exactly. |

Numbers are padded with zeros. If a slot ends with `spaces`, as in `{total 13 . spaces}`, a number gets spaces before it, and a shorter value gets spaces after it. Write `{{` for one `{`.

## Keeping the old file
An existing OUT is replaced. With `--keep FILE`, it's first copied to FILE, with its permissions, and the last line that's printed says whether there was one to keep. FILE holds just one old file, so give each run a new name.

## Exit codes
| Code | What it means |
|-|-|
| 0 | The payroll was converted. |
| 1 | A file has a mistake in it, the payroll is empty or has changed, or a slot is too narrow. |
| 2 | An argument is wrong, a file can't be read or written, or OUT changed under `--keep`. |
| 3 | Another example is needed. |
| 4 | You didn't approve the reading. |

After exit 2, FILE may already hold the old file. OUT may hold the whole new one, if only its last sync or the printing failed.

## Limits
Check the reading and the printed totals, since most of these end with exit 0.

In what's sent:
- **A wrong reading can fit the examples** if the provider does something that the command doesn't know. One that drops the decimals can fit round examples, and then gets only round payrolls.
- **Part of a value can pass for fixed text,** if that part is the same in every example. With 2026 as `26` in each, 2027 goes out as `26`.
- **An account only needs a digit from 1 to 9.** `N/A` and all zeros are refused, but `1.23E+11`, `TBD 2027` and `CASH-1` are paid. A provider that pads with zeros gets `123` and `0123` alike.
- **Extra or missing workers show only in the totals.** A closing total line with a count in the account's columns is paid, a payroll that's given twice pays everyone twice, and a pipe that ends early between two lines is saved.
- **`{total}` has the payroll's decimals.** If wages are whole taka and the provider adds `00` to each, write `{total 8}00`, or the total is a hundredth of the lines'.
- **An edit that keeps the payroll's size and modification time isn't noticed,** and can give a mix of old and new records.
- **Text that isn't valid UTF-8 may be cut inside a character.** Messages show it with `�`, so copy such a line from the payroll itself.

In your files:
- **A payroll that's piped in can be overwritten,** as by `cat p | rearrange … /dev/stdin p`.
- **A provider's file can pass for a payroll,** if it has the same width and only digits. With the payroll and OUT the wrong way round, that replaces the real payroll.
- **If the payroll changes just as OUT's last sync fails,** a run without `--keep` says that nothing was written, though OUT has the whole new file.
- **A second `--control` or `--keep` silently replaces the first.**
- **An interrupted run can leave wages in a hidden draft,** named like `.out.….saving~`, beside OUT or FILE. The next save of that file usually removes it, but one from runs that overlapped can stay until you delete it.

With `--keep`:
- **Repeating a command loses the file that was sent,** since FILE then gets the first run's output. Look at OUT and FILE before you repeat one that ended with exit 2.
- **It waits without a word** while any other program has OUT locked.
- **A file that's put at OUT in the instant before it's replaced is lost.** So if there's no old file, two runs at once can both say so, and one's output is lost.
- **FILE's folder isn't synced if you may write it but not read it.** If OUT is on another disk, a power cut can then lose the old file.
- **Only the old file's own permissions are copied.** If it's private only because of its folder, put FILE in such a folder too.

## What is proved, and what is only tested
The proofs start from your files as the command has parsed them, and stop before the workers' lines are handed to OUT. They suppose that the conversion succeeds and that the payroll doesn't change. They don't follow the cores as they work together, or show that a field that's left out should be.

**These are proved,** of the fast vector code as well as the plain code:
- No digit is lost from a field that's sent. A number spells the same number, with any point in its place, anything else is there whole, and every other column holds the fixed text. But a text that's "cut short if it's longer" is only proved to stay in its columns.
- Each record makes one line, in order, and there's at least one. On one core, "Before" and "After" are the whole payroll's count and total. On several, each record is in one core's share, each share's totals are right, and the shares' places in OUT follow one another.
- Each account that's sent has a digit from 1 to 9.
- No wage or amount is sent with more decimals than it has in some example, not counting zeros at the end.
- A number, an amount or an account is left out only if some example has a good value for it with a digit from 1 to 9.
- Each header and trailer is one line, with its text as given. Its slots hold whole the count and the total of "After", and the number of lines. The headers exactly fill the room that's left for them.
- If two readings fit and differ in a field, the command stops and names it. It may refuse the examples instead, if one has a bad field and neither reading holds both the wage and an account. A reading here has only fixed text and fields that are good in every example, with no more columns, padding or decimals than some example shows.
- Nothing is written until you approve, and what's used is what the reading describes. OUT and FILE are written only if a check after your approval finds that they're none of the inputs, and that FILE isn't OUT.
- FILE is written only with `--keep`. Keeping succeeds only if no old file was found or the copy succeeded, and a last look at the new file's place found just that file, or nothing.

**These are checked on every run,** and nothing is saved unless they hold:
- The reading gives back every example.
- The count and the total of the converted lines are the payroll's. The code that adds them is proved.
- The records account for the payroll's size. On several cores, the shares are added in order, and the lines account for OUT's size.
- The payroll is the same file as when it was opened, with the same size and modification time.

**Everything else is only tested,** including these:
- Your files and your answer are parsed rightly, good ones are accepted, and the reading, the totals and the messages say the right things.
- A record is converted as the provider would convert it, with an account, and with its texts cut and its slots padded rightly. The tests compare with a separate model, and with awk on a million records.
- An example is asked for if two fields have the same digits, if fixed text could be a mangled account or amount, or if a value needs more than the examples show. Giving it settles the doubt.
- On any number of cores, the totals add up and OUT has each line once, in its place. The workers' lines are the same with or without `--control` or `--keep`.
- After a kill, a power cut or a failing disk, OUT is the old file or the whole new one. With `--keep`, the old file is whole in OUT or in FILE.
- FILE gets the bytes and the permissions of the very file that's replaced, after the conversion and before OUT changes, and is never open to more people. Two runs that keep take turns.

## For programmers
`stet prove` checks the proofs, and `stet test --scripts` runs the tests. `run` in src/main.stet shows the whole job. learn.stet finds the mapping, payroll.stet and shares.stet convert on one core or several, saving.stet writes OUT, and keeping.stet does `--keep`. The tests in src/command/ run the whole command on a simulated machine.

Twenty million 74-column records (1.5 GB) take about 0.7 seconds and 3.6 MB on four cores. A payroll under about 1 MB, a pipe, or an OUT that's a link gets one core. To time it, run:

    python3 bench/payroll.py 20000000 > tmp/payroll
    sh bench/time.sh tmp/payroll tmp/out tmp/rearrange

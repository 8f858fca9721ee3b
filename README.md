# Payroll File Rearranger

Learns a payment provider's fixed-width record from a few examples, shows its reading for approval, and converts a whole payroll with SIMD byte shuffles. Twenty million 74-column records (1.5 GB) take about 0.7 seconds and 3.6 MB on four cores, which is about as fast as the test machine's disk can save them.

    stet build -o tmp/rearrange
    tmp/rearrange demo/fields.txt demo/bank-examples.txt demo/payroll.txt tmp/bank.txt

```
The provider's records have 61 columns, and end with LF:
      1-2  fixed text "CR"
      3-4  2 zeros
     5-16  account (from 34-45), padded with zeros before
    17-20  4 zeros
    21-28  net (from 66-74), with 2 implied decimals, padded with zeros before
    29-31  fixed text "BDT"
    32-49  name (from 6-29), padded with spaces after, cut short if it's longer
    50-55  fixed text "WAGES/"
       56  1 zero
    57-61  id (from 1-5), padded with zeros before
Not sent: section, phone, gross
Convert the payroll this way? [y/N] y
Before: 8 workers, wage total 189,747.10
After:  8 workers, wage total 189,747.10
```

`--yes` approves without asking. Use demo/mobile-examples.txt for a second provider, or demo/doubtful-examples.txt to see it ask whether a column is `gross` or `net`.

## The fields
Name each source field in order, as `NAME WIDTH KIND` (see demo/fields.txt). A width is 1 to 999 bytes.

| Kind | What it holds |
|-|-|
| `text` | Words, such as a name. Only this kind can be cut short, and only if an example is. |
| `code` | Text that's never cut, such as a date. |
| `account` | An account or phone number. Its leading zeros count. |
| `numeric_account` | An account number whose leading zeros are only padding. |
| `number` | Any other whole number. |
| `amount D` | Money with D decimals. If 12.50 is written `1250`, D is `2`. If it has a point, D is `.2` or `,2`. |
| `wage D` | The one amount that's totalled. |
| `skip` | Filler, or anything else that's never sent. |

Only whole fields move, so to reorder a date, name its year, month and day separately.

## The examples
Write a source record on one line and the provider's version on the next, keeping any trailing spaces. Two examples are usually enough: one with the longest values and one with short ones, with every field different from the others and starting differently in each. They can be made up.

If they fit two mappings, the command names the doubtful fields and asks for another example. It also asks if the payroll has a longer value than any example, or needs padding that none shows, and then it quotes the payroll line to use.

Exit codes: 0 converted, 1 a mistake in a file's contents, 2 a wrong argument or a file that can't be read or written, 3 another example is needed, 4 not approved.

## Speed
Records go through in batches. One pass finds the least and greatest byte in each of a batch's columns. That checks the lines, and often shows that one shuffle serves a field in every record. A payroll file of over about 1 MB is shared among three cores, while a fourth syncs the output. A pipe, or an OUT that's a link, gets one core.

    python3 bench/payroll.py 20000000 > tmp/payroll
    sh bench/time.sh tmp/payroll tmp/out tmp/rearrange

## How sure it is
Proved, of the plain code that the shuffles are compiled from:
- Reading a field leaves out only the spaces around it, and a number's leading zeros and any point among them.
- Any value but `text` is taken whole or refused.
- If a value fits, each of its digits is given the column where it's worth what it was before. None is repeated or reordered, only spaces, zeros and the point are added, and only spaces follow it in its columns.

Also proved: no file is written until the approval step says yes. Reading the answer is only tested.

Checked on every run: the worker count and the wage total are read from both the source bytes and the converted bytes, and the output is saved only if they agree.

Only tested:
- Good records are accepted. The proofs above only cover values that aren't refused.
- Learning finds the provider's mapping or reports a doubt, and never converts a record differently from the provider. This uses generated layouts and a separate model.
- The vector scans and the shuffles, which convert every record, write and refuse what the plain code does. A script also compares a million records with awk's.
- The vector code that counts workers and adds wages agrees with a plain version.
- However a file is shared among cores, each record is written once, in its place.
- After a kill, a power cut or a failing disk, the output is the old file or the whole new one. An input is never overwritten.

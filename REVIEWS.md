# Reviews

## 2027-01-07, of commit 1f0b3fd
Tried, with the built program:
- 26,000 conversions of made-up layouts, compared with a separate model in Python: UTF-8 and Latin-1 names, mixed line endings, pipes, one to four cores, headers, `--keep`, and the line that's named for a bad record. None differed.
- 73,000 damaged fields, examples, payroll and control files, with no panic. Twenty million records, 20,000 examples and twenty 999-column fields each took under 8 seconds.
- `--keep` with links, devices, access lists, a limit on file size, signals and 60 kills. The old file was always whole. All runs were as root, so refusals for lack of permission weren't tried.

### Bugs
**1. A second `account` that's all zeros in every example goes out as zeros for everyone,** if the provider has fewer columns for it than the source.

    fields                examples                payroll
    account 6 account     45678976543200000000    45678976543200882317
    net 6 wage 2          X456789765432S000000
    savings 8 account     12345621436500000000
                          X123456214365S000000

- Right: exit 3, with `savings` in doubt. README.md says that a second account that's "bad or zero in every example" isn't sent as zeros, and see rules 1 and 3. The command does ask if one example's `savings` is blank, or if its kind is `numeric_account`.
- Seen: exit 0, and OUT is `X456789765432S000000`. Account 882317 is gone, and only "Not sent: savings" shows it.

**2. A draft full of wages is left for good, if two runs to one OUT are interrupted together.** With the demo's fields and bank examples, and its payroll 5,000 times over as `big`, start two of these at once. Then convert to `out` as usual.

    (cat big; sleep 2) | timeout -s INT 1 rearrange -y fields.txt bank-examples.txt /dev/stdin out

- Right: no draft is left. NOTES.md says "The next run that saves that file removes it."
- Seen: after six more good runs, on one core and on several, a hidden `.out.…-2.saving~` still had 2.4 MB of names, accounts and wages.

### For the owner to decide
Each was run, and may be deliberate. The first five end with exit 0, and only the printed reading warns of them.
1. **A provider that takes whole taka can get a changed account.** With `account 8 account` and `net 7 wage 2`, it writes five digits of taka and then a ten-digit account: `456789121290000` → `129000045678912`, and `123456780451300` → `045130012345678`. These wages are round, so the account's two leading zeros are read as their paisa. A wage of 13,760.50 then went out as `137605045678912`, which pays account 5045678912 and not 0045678912. NOTES.md supposes that a provider keeps the source's decimals. Should it ask for an example whose decimals aren't zero?
2. **A second `account` of `N/A`,** in some examples or in all, is read as fixed zeros, and a real one went out as 000000. This is NOTES.md's open question.
3. **A provider that writes spaces for "none".** A bonus or a second account that was blank or zero in every example was read as fixed spaces, and a bonus of 250 went out blank.
4. **A blank can make it pick the wrong field.** With a bonus of blank and 500, a fine of 0 and 500, and the provider's `000` and `500`, it took the column for the fine without asking. A worker with a bonus of 250 and a fine of 100 got `100`.
5. **Part of a value passes for fixed text.** With accounts that all ended in 0011, of which the provider kept only that, an account ending in 7892 went out as `0011`. So did a `number`: with 2026 → `26` in every example, 2027 went out as `26`.
6. **Extra or missing workers show only in the printed totals.** A closing total line with its count of 8 in the account's columns was paid 189,747.10. A payroll given twice paid everyone twice, and a pipe that ended after five of eight lines was saved.
7. **A payroll that's piped in can be overwritten,** despite rule 6. `cat p | rearrange -y fields.txt bank-examples.txt /dev/stdin p` replaced `p`.
8. **`--keep` waits without a word if any other program has locked OUT.** Under `flock out rearrange … out --keep sent`, it waited until it was killed. Without `--keep`, that run finishes.
9. **Two `--keep` runs at once, with no old file,** both said "No old file to keep" in four tries of five, so one's output was lost.
10. **An edit that keeps the payroll's size and time,** made while the question waited, was converted without notice.
11. **A quoted payroll line can't be pasted as an example if it isn't UTF-8.** A Latin-1 `é` is shown as `�`, and the pasted line was refused as two columns too long.

## 2027-01-07, again, of commit 02783c4
The code hasn't changed, so the two bugs above are still open. Tried, with the built program, what that review didn't:
- Unhelpful examples, full of ties, blanks, zeros and repeated digits, for 40,000 made-up providers. All 102,000 conversions matched a separate model, and the other runs asked for an example.
- 2,700 runs with `--keep` in which one system call failed or was met by a signal. OUT and FILE were always whole, and the old file was always in one. Power cuts weren't tried, but the syncs come in the right order, apart from item 14.
- Refusals for lack of permission, as root with no capabilities: read-only and write-only files and folders, and other people's owners and groups. Each refusal was exit 2 and changed neither file.
- Links and folders that change during a run, paths with `..` through a link, 255-byte names, closed and full streams, and the answer and the payroll on one pipe.
- 5,000 runs on crowded or paused cores, which all gave the right file or named the first bad line. Ten million records that were double-spaced, had CR endings or none, or all needed an example, each took under 2 seconds.

### Bugs
Both use the demo's files.

**3. With `--keep`, the old file is lost if OUT's link or folder is changed during the conversion.**

    echo December > dec; echo January > jan; ln -s dec out
    (cat payroll.txt; sleep 1; ln -sfn jan out) |
      rearrange -y fields.txt bank-examples.txt /dev/stdin out --keep sent

- Right: "December" is still whole, in `dec` or in `sent`, or the run stops and changes nothing. See rule 11. The same change is handled well if it comes while the question waits.
- Seen: exit 0 and "Kept the old file as sent". `dec` has the new payroll, `sent` and `out` both have "January", and "December" is nowhere.
- With an old `outbox/bank` as OUT, and `mv outbox old; mkdir outbox` at that moment, it said "No old file to keep" and overwrote `old/bank`. `outbox` stayed empty.
- Both also happen with no pipe, if the change comes 0.15 seconds into a file of ten million records.

**4. Minor: `--keep` can show a private old file to others.** With a umask of 022, give `out` mode 600 and run with `--keep sent`, in a folder that others can read. Meanwhile, have a program open each new file in that folder as it appears.
- Right: the copy is never open to more people than `out` is. The ticket says that FILE gets the old file "with its permissions". The same watcher never caught OUT's own draft in 200 runs.
- Seen: in 197 of 200 runs, the watcher opened the hidden `.sent.….saving~` while its mode was 644, and then read every name, account and wage through it. If `sent` already existed with mode 644, it was 68 of 200. The watcher was the same user, and checked the mode once it had the file open.

### For the owner to decide
Each was run, ends with exit 0, and may be deliberate.

12. **A trailer's total can be a hundredth of its lines' total.** With `net 5 wage 0` and a provider that wants two implied decimals, the added `00` is read as fixed zeros. The lines had `1376000` and `0050000`, and `{total 10}` gave `0000014260`, not `0001426000`. The clerk has to know to write `{total 8}00`. Is that rule 9?
13. **Repeating a `--keep` command loses the file that was sent.** The second run put the first run's output in FILE, though the new OUT was byte for byte the same. README.md warns of this, but a repeat is the natural thing to do after an exit 2 that has already replaced OUT.
14. **If FILE's folder can be written but not read (mode 333), it isn't synced.** The sync fails unreported and OUT is replaced, though README.md says that FILE is "safely on the disk" first. If they're on different disks, a power cut could then lose the old file.
15. **A second `--control` or `--keep` silently replaces the first.** With the header in one control file and the trailer in another, OUT had no header. A repeated `--set` is refused.
16. **An `account` with any digit from 1 to 9 is paid.** A spreadsheet's `1.23E+11` and `TBD 2027` went out as they were, and `CASH-1` as `00CASH-1`. Accounts `123` and `0123` both went out as `00000123`.
17. **The provider's file passes for a payroll, if it has the same width and only digits.** With `account 6 account` and `net 6 wage 2`, and a provider that swaps them, converting its file again took the wage for the account. With PAYROLL and OUT given the wrong way round, that replaced the real payroll.
18. **A name that the source has already cut inside a UTF-8 character can be cut inside another.** The first 24 bytes of a Bengali name, ending in part of a letter, went into 11 columns as three letters and part of a fourth. The first 22, which end cleanly, were cut between letters.

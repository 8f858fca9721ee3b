#!/bin/sh
# Converts a million workers with the built program, $PROGRAM, and compares the result with awk's.
set -eu

cat > fields <<END
id 7 number
name 40 text
account 14 account
net 10 wage .2
END

awk '
function write(id, name, account, cents, source_file, provider_file) {
  printf "%07d%-40s%-14s%7d.%02d\r\n", id, name, account, int(cents / 100), cents % 100 > source_file
  printf "622%17s%010d%-22.22s#%-9d\r\n", account, cents, name, id > provider_file
}

BEGIN {
  longest = "Mohammad-Abdur-Rahman-Chowdhury-Talukdar"
  digits = "00918273645501"
  write(7654321, longest, digits, 987654321, "examples", "examples")
  write(3, "Li", "55", 7, "examples", "examples")
  for (id = 1; id <= 1000000; id++) {
    cents = (id * 7919) % (10 ^ (1 + id % 9))
    write(id, substr(longest, 1 + id % 37), substr(digits, 1 + id % 13), cents, "payroll", "expected")
    total += cents
  }

  printf "%.0f\n", total > "total"
}'

"$PROGRAM" --yes fields examples payroll out > shown
cmp out expected
tr -d ,. < shown | grep -qx "Before: 1000000 workers wage total $(cat total)"
tr -d ,. < shown | grep -qx "After:  1000000 workers wage total $(cat total)"

# A pipe delivers the records in other pieces.
cat payroll | "$PROGRAM" --yes fields examples /dev/stdin piped > shown
cmp piped expected

# Standard input can also be the file itself.
"$PROGRAM" --yes fields examples /dev/stdin piped < payroll > shown
cmp piped expected

# On any number of cores, a link is followed and the file keeps its permissions.
ln -s out link
for cores in 1 4; do
  for name in out link; do
    echo "last week" > out
    chmod 640 out
    STET_CORES=$cores "$PROGRAM" --yes fields examples payroll $name > shown
    cmp out expected
    ls -l out | grep -q '^-rw-r-----'
  done
done

# On any number of cores, a large old file is kept with its permissions, and OUT is the same.
ln -s sent sent-link
for cores in 1 4; do
  for names in 'out --keep sent' 'link --keep sent-link'; do
    cp payroll out
    chmod 660 out
    echo "last year" > sent
    chmod 644 sent
    (umask 077; STET_CORES=$cores "$PROGRAM" --yes fields examples payroll $names > kept)
    { cat shown; echo "Kept the old file as ${names##* }"; } | cmp - kept
    cmp out expected
    cmp sent payroll
    ls -l sent | grep -q '^-rw-rw----'
  done
done
test -L link
test -L sent-link

# Runs that keep take turns, so each output is still somewhere once they've all finished.
echo "last week" > raced
for run in 1 2 3 4; do
  head -$((run * 20000)) payroll > part$run
  head -$((run * 20000)) expected | cksum
done > wanted
cksum < raced >> wanted
for run in 1 2 3 4; do
  "$PROGRAM" --yes fields examples part$run raced --keep raced$run > /dev/null &
done
wait
test "$(for file in raced*; do cksum < $file; done | sort)" = "$(sort wanted)"

# If it can't be kept, it isn't replaced.
mkfifo pipe
ln sent hard-link
for file in nowhere/sent pipe /dev/null /dev/stdout payroll sent-link hard-link; do
  code=0
  STET_CORES=4 "$PROGRAM" --yes fields examples payroll sent --keep $file > kept 2> refused || code=$?
  test "$code" = 2
  grep -q "can't keep the old file as $file: " refused
  cmp sent payroll
done
test -z "$(ls -A | grep '^\.sent')"

# A payroll can be checked without saving it.
"$PROGRAM" --yes fields examples payroll /dev/null | cmp - shown

# Headers and trailers go around the same lines, from a file or a pipe, and to a file or a link.
cat > control <<END
header H{date 8}{count 7}{total 18}
trailer T{lines 9 spaces}
END
{ printf 'H202701071000000%018d\r\n' "$(cat total)"; cat expected; printf 'T  1000002\r\n'; } > framed
convert_framed() { "$PROGRAM" --yes fields examples "$@" --control control --set date=20270107; }
ln -s saved saved-link
for name in saved saved-link; do
  echo "last week" > saved
  STET_CORES=4 convert_framed payroll $name > shown
  cmp saved framed
  echo "last week" > saved
  cat payroll | convert_framed /dev/stdin $name > shown
  cmp saved framed
done
test -L saved-link
convert_framed payroll /dev/null | cmp - shown

# A million workers don't fit in six digits.
echo 'header {count 6}' >> control
for name in saved saved-link /dev/null; do
  code=0
  STET_CORES=4 convert_framed payroll $name > shown 2> refused || code=$?
  test "$code" = 1
  grep -q '{count 6} is too narrow' refused
  cmp saved framed
done
test -z "$(ls -A | grep '^\.saved')"

# A folder's name isn't taken for a file's.
code=0
"$PROGRAM" --yes fields examples payroll new/ > shown 2> refused || code=$?
test "$code" = 2
test ! -e new

# A payroll that grows, shrinks, shifts or is replaced while the question waits is refused, whatever its size.
for workers in 100 100000; do
  for change in 'tail -5 payroll >> changing' 'tail -105 payroll > newer; mv newer changing' \
      'head -50 payroll > changing' '{ echo; cat payroll; } > changing'; do
    head -$workers payroll > changing
    : > asked
    code=0
    {
      for _ in $(seq 600); do grep -q 'y/N' asked && break || sleep 0.1; done
      eval "$change"
      echo y
    } | "$PROGRAM" fields examples changing out > asked 2> refused || code=$?
    test "$code" = 1
    grep -q 'it changed while the command was running' refused
    cmp out expected
  done
done

# So is a closing total line, on any number of cores.
{ cat payroll; printf '%07d%-40s%014d%7d.00\r\n' 0 TOTAL 0 1234567; } > totalled
for cores in 1 4; do
  code=0
  STET_CORES=$cores "$PROGRAM" --yes fields examples totalled out > shown 2> refused || code=$?
  test "$code" = 1
  grep -q 'line 1000001: account should have a digit from 1 to 9' refused
  cmp out expected
done

# So is an empty pipe, and a file of empty lines that's large enough to share among the cores.
yes '' | head -2000000 > empty
for name in /dev/stdin empty; do
  code=0
  : | STET_CORES=4 "$PROGRAM" --yes fields examples $name out > shown 2> refused || code=$?
  test "$code" = 1
  grep -q 'no records' refused
  cmp out expected
done

# A bad last record leaves the earlier output as it was.
echo "cut short" >> payroll
code=0
"$PROGRAM" --yes fields examples payroll out > shown 2> refused || code=$?
test "$code" = 1
grep -q 'line 1000001: expected 71 columns' refused
cmp out expected
test -z "$(ls -A | grep '^\.out')"

# And the file that was kept.
echo "last year" > sent
code=0
STET_CORES=4 "$PROGRAM" --yes fields examples payroll out --keep sent > shown 2> refused || code=$?
test "$code" = 1
cmp out expected
echo "last year" | cmp - sent

#!/bin/sh
# Runs the demo through the built program, $PROGRAM. It starts in an empty folder.
set -eu
demo=$(dirname "$0")/../demo

for provider in bank mobile; do
  echo y | "$PROGRAM" "$demo/fields.txt" "$demo/$provider-examples.txt" "$demo/payroll.txt" out > shown
  cmp out "$demo/$provider-expected.txt"
  grep -qx 'After:  8 workers, wage total 189,747.10' shown
done

"$PROGRAM" -y "$demo/fields.txt" "$demo/bank-examples.txt" "$demo/payroll.txt" out \
  --control "$demo/bank-control.txt" --set date=20270107 > shown
{ echo HDRACME20270107000008; cat "$demo/bank-expected.txt"; echo TRL0000080000018974710; } | cmp - out

# The control file may be a pipe, and neither it nor a value has to be UTF-8.
printf 'header \351{ref 2}\n' | "$PROGRAM" -y "$demo/fields.txt" "$demo/bank-examples.txt" "$demo/payroll.txt" out \
  --control /dev/stdin --set "ref=$(printf '\377=')" > shown
{ printf '\351\377=\n'; cat "$demo/bank-expected.txt"; } | cmp - out

# Nor does the name of the file that's kept.
name=$(printf 'sent \351')
cp out before
"$PROGRAM" -y "$demo/fields.txt" "$demo/bank-examples.txt" "$demo/payroll.txt" out --keep "$name" > shown
cmp "$name" before
test "$(tail -1 shown)" = "Kept the old file as $name"

code=0
"$PROGRAM" -y "$demo/fields.txt" "$demo/doubtful-examples.txt" "$demo/payroll.txt" never 2> asked || code=$?
test "$code" = 3
test ! -e never
grep -q 'net is in doubt' asked

#!/bin/sh
# Runs the README's demo through the built program, $PROGRAM. It starts in an empty folder.
set -eu
demo=$(dirname "$0")/../demo

for provider in bank mobile; do
  echo y | "$PROGRAM" "$demo/fields.txt" "$demo/$provider-examples.txt" "$demo/payroll.txt" out > shown
  cmp out "$demo/$provider-expected.txt"
  grep -qx 'After:  8 workers, wage total 189,747.10' shown
done

code=0
"$PROGRAM" -y "$demo/fields.txt" "$demo/doubtful-examples.txt" "$demo/payroll.txt" never 2> asked || code=$?
test "$code" = 3
test ! -e never
grep -q 'net is in doubt' asked

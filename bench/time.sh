# Times builds on a payroll from payroll.py: sh bench/time.sh PAYROLL OUT PROGRAM...
# Each line is the middle one of five runs, each of which saves a new file.
set -eu
demo=$(dirname "$0")/../demo
payroll=$1
out=$2
shift 2

for provider in bank mobile; do
  for program in "$@"; do
    for _ in 1 2 3 4 5; do
      if [ -f "$out" ]; then rm "$out" && sync; fi
      env time -f "%e s, %U user, %S system, %M KB: $provider, $program" \
        "$program" --yes "$demo/fields.txt" "$demo/$provider-examples.txt" "$payroll" "$out" 2>&1 > /dev/null
    done | sort -n | sed -n 3p
  done
done

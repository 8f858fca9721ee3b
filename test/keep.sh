#!/bin/sh
# Tries what can only be seen while the built program, $PROGRAM, is keeping a file.
set -eu
demo=$(dirname "$0")/../demo

# Converts to OUT ($1), and makes a change ($3) once its draft is in a folder ($2). That has to stop it.
expect_stop() {
  code=0
  {
    cat "$demo/payroll.txt"
    for _ in $(seq 600); do ls -A "$2" | grep -q '^\.' && break || sleep 0.1; done
    eval "$3"
  } | "$PROGRAM" -y "$demo/fields.txt" "$demo/bank-examples.txt" /dev/stdin "$1" --keep sent > shown 2> refused || code=$?
  test "$code" = 2
  grep -q "$1 changed while the command was running" refused
  test "$(cat sent)" = "last year"
}

echo "last year" > sent
mkdir months
echo December > months/dec
echo January > months/jan
ln -s months/dec out
expect_stop out months 'ln -sfn months/jan out'
test "$(cat months/dec months/jan | tr '\n' ' ')" = "December January "

expect_stop months/dec months 'mv months old; mkdir months'
test "$(cat old/dec)" = December
test "$(ls -A old | tr '\n' ' ')$(ls -A months)" = "dec jan "

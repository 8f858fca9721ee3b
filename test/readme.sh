#!/bin/sh
# Follows the README's walk-through with the built program, $PROGRAM. It starts in an empty folder.
set -eu
top=$(dirname "$0")/..
cp -R "$top/demo" demo
mkdir tmp
ln -s "$PROGRAM" tmp/rearrange

# Prints what's in one of the README's fenced blocks, which are counted from 1.
block() { awk -v wanted="$1" '/^```/ { fences++; next } fences == 2 * wanted - 1' "$top/README.md"; }

block 1 | cmp - demo/fields.txt
block 2 | cmp - demo/bank-examples.txt
echo y | sh -c "$(block 3 | grep -v '^stet build')" > shown

# A terminal would show the answer, and the end of its line.
awk '{ sub(/\[y\/N\] /, "&y\n"); print }' shown > seen
block 4 | cmp - seen
cmp tmp/bank.txt demo/bank-expected.txt

#!/bin/sh
# Runs README.md's example in the built program, $PROGRAM, which has to print exactly what's shown.
set -eu

readme="$(dirname "$0")/../README.md"

# Prints the nth fenced block. The first three are the command, what's typed and what's printed.
block() { awk -v n="$1" '/^```/ { fences++; next } fences == 2 * n - 1' "$readme"; }

options=$(block 1 | sed 's|^tmp/main ||')
block 2 | "$PROGRAM" $options > out
block 3 | diff - out

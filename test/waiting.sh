#!/bin/sh
# Checks how long the built program, $PROGRAM, keeps people waiting.
set -eu

# This limits processor time, so that other work on the machine can't fail the test.
within_two_seconds() { (ulimit -t 2; exec "$PROGRAM" "$@") > out; }

# Planning is slowest at the start, when the most moves and replies are allowed.
echo plan | within_two_seconds --town 7
[ "$(grep -c ', outlook ' out)" -eq 3 ]

within_two_seconds --town 4 --swan shrewd --bear human < /dev/null
grep -q '^Bear, your move' out

for town in 8127 16589; do
  echo rest | within_two_seconds --town "$town" --bear shrewd
  tail -n 1 out | grep -q ' wins!$'
done

# With a head start, this maze takes him 147,000 blocks on average. longest_maze.sh has a worse one.
within_two_seconds --town 30 --bear human \
  --head-start 'sign D1 D2, sign D2 D3, sign E2 E3, sign A3 A4' <<'MOVES'
sign C3 D3
sign C3 C4
sign D4 E4
sign C5 D5
sign F5 E5
sign G2 F2
gate A3 B3
gate F3 G3
rest
rest
MOVES
tail -n 1 out | grep -q ' wins!$'

# When two computers play, a single read of their output gets the first turn, whole and alone.
"$PROGRAM" --town 7 --swan shrewd --bear shrewd < /dev/null | dd bs=65536 count=1 of=out
[ "$(grep -c '^He wanders from' out)" -eq 1 ]
tail -n 2 out | grep -q '^Swan .* Bear$'

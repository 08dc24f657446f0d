#!/bin/sh
# Plays the built program, $PROGRAM, through real pipes, to check that a night runs to its end and
# that each line arrives when it should.
set -eu

# The computer plays both sides, on the first and last towns.
for town in 0 18446744073709551615; do
  "$PROGRAM" --town "$town" --swan computer < /dev/null > out
  tail -n 1 out | grep -q ' wins!$'
done

# The prompt has to arrive before the program waits for its answer.
mkfifo input output
timeout 30 "$PROGRAM" --town 7 < input > output &
exec 3> input 4< output
grep -q '^Swan, your move' <&4
printf '\377\376\nquit\n' >&3
cat <&4 > out
wait $!
grep -q "^I don't know that command" out
grep -q '^You turn in for the night' out

# When two computers play, a single read of their output gets the first turn, whole and alone.
"$PROGRAM" --town 7 --swan shrewd --bear shrewd < /dev/null | dd bs=65536 count=1 of=out
[ "$(grep -c '^He wanders from' out)" -eq 1 ]
tail -n 2 out | grep -q '^Swan .* Bear$'

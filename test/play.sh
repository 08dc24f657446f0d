#!/bin/sh
# Plays the built program, $PROGRAM. His turns are random, so this checks what every night must show.
set -eu

# The computer plays both sides, on the first and last towns.
for town in 0 18446744073709551615; do
  "$PROGRAM" --town "$town" --swan computer < /dev/null > out
  tail -n 1 out | grep -q ' wins!$'
done

# The prompt has to arrive before the program waits for its answer.
mkfifo input output
timeout 30 "$PROGRAM" --town 7 < input > output &
exec 3> input 4< output
grep -q '^Swan, your move' <&4
printf '\377\376\nquit\n' >&3
cat <&4 > out
wait $!
grep -q "^I don't know that command" out
grep -q '^You turn in for the night' out

# Two people build the worst maze that a search found, where he takes 19,000 blocks on average.
cat > maze <<'MOVES'
sign D4 D3
sign D3 D2
sign D2 C2
sign C1 B1
sign F2 E2
sign E5 E4
gate A3 A2
gate B4 C4
gate F1 E1
gate D4 D5
MOVES

longest=0
for _ in $(seq 20); do
  "$PROGRAM" --town 7 --bear human < maze > out
  sed -n '/^His route/,/^$/p' out | sed 1d | tr ' ' '\n' | grep . > route
  blocks=$(($(wc -l < route) - 1))
  if [ "$blocks" -gt "$longest" ]; then longest=$blocks; fi

  case $(tail -n 1 route) in
    A4) inn=Swan ;;
    G2) inn=Bear ;;
    *) echo "his route doesn't end at an inn"; exit 1 ;;
  esac
  count=$(echo "$blocks" | sed -E 's/([0-9])([0-9]{3})$/\1,\2/')
  [ "$(tail -n 1 out)" = "After $count blocks he lies down at the $inn. The $inn wins!" ]

  # The nth piece is in place from his nth step on.
  awk '
    NR == FNR { barred[$3 $2] = FNR; if ($1 == "gate") barred[$2 $3] = FNR; next }
    (last $1) in barred && FNR > barred[last $1] { print "he walked " last " to " $1; exit 1 }
    { last = $1 }
  ' maze route
done

[ "$longest" -gt 1000 ]

#!/bin/sh
# Has two people build mazes in the built program, $PROGRAM, to check very long walks. Every night
# gets the same checks: it ends within two seconds, his route obeys the pieces, the ending names the
# inn where that route stops, and the last map counts its stops.
set -eu
. "$(dirname "$0")/time_limit.sh"

# Takes the options, and types the lines in the file `maze`. $swan and $bear say where the inns are.
# Sets $blocks to the length of his walk.
play_and_check() {
  within_two_seconds --bear human "$@" < maze
  sed -n '/^His route/,/^$/p' out | sed 1d | tr ' ' '\n' | grep . > route
  blocks=$(($(wc -l < route) - 1))
  check_route
  check_ending
  check_last_map
}

# The nth piece that's typed is in place from his nth step on.
check_route() {
  awk '
    NR == FNR { if (NF == 3) barred[$3 $2] = FNR; if ($1 == "gate") barred[$2 $3] = FNR; next }
    (last $1) in barred && FNR > barred[last $1] { print "he walked " last " to " $1; exit 1 }
    { last = $1 }
  ' maze route
}

check_ending() {
  case $(tail -n 1 route) in
    "$swan") inn=Swan ;;
    "$bear") inn=Bear ;;
    *) echo "his route doesn't end at an inn"; exit 1 ;;
  esac
  count=$(echo "$blocks" | sed -E -e ':more' -e 's/([0-9])([0-9]{3})(,|$)/\1,\2\3/' -e 't more')
  [ "$(tail -n 1 out)" = "After $count blocks he lies down at the $inn. The $inn wins!" ]
}

# Counts the stops on his route, and looks for each count in its own column of the last map.
check_last_map() {
  awk -v swan="$swan" -v bear="$bear" '
    function expect(is_right) { if (!is_right) { print "this line is wrong: " $0; exit 1 } }
    function label(count) {
      if (count == 0) return "."
      if (count < 100000) return count "x"
      return count < 100000000 ? int(count / 1000) "k" : "100M+"
    }

    /^His route/ { part = "route"; next }
    /^How often/ { part = "map"; next }
    part == "route" { for (i = 1; i <= NF; i++) visits[$i]++; stops += NF }
    part == "map" && /^[1-5] / {
      rows++
      for (column = 0; column < 7; column++) {
        at = substr("ABCDEFG", column + 1, 1) $1
        shown = substr($0, 4 + 11 * column, 6)
        gsub(/ /, "", shown)
        expect(shown == (at == swan ? "[SWAN]" : at == bear ? "[BEAR]" : label(visits[at])))
        expect(substr($0, 10 + 11 * column, 5) ~ /^(     |-----|--#--|->>>-|-<<<-)?$/)
      }
    }
    part == "map" && /^After / { blocks = $2; gsub(/,/, "", blocks) }
    END { exit !(rows == 5 && blocks + 1 == stops) }
  ' out
}

# A maze of all ten pieces and no head start, so that the night runs on without a `rest`. He takes
# 19,000 blocks on average, which is short enough to play it many times.
swan=A4 bear=G2
cat > maze <<'MOVES'
sign D4 D3
sign D3 D2
sign D2 C2
sign C1 B1
sign F2 E2
sign E5 E4
gate A3 A2
gate B4 C4
gate F1 E1
gate D4 D5
MOVES

longest=0
for _ in $(seq 20); do
  play_and_check --town 7
  if [ "$blocks" -gt "$longest" ]; then longest=$blocks; fi
done
[ "$longest" -gt 1000 ]

# A head start makes for longer mazes, and leaves pieces over, so both people rest. In this one he
# takes 147,000 blocks on average.
swan=A2 bear=G4
cat > maze <<'MOVES'
sign C3 D3
sign C3 C4
sign D4 E4
sign C5 D5
sign F5 E5
sign G2 F2
gate A3 B3
gate F3 G3
rest
rest
MOVES

play_and_check --town 30 --head-start 'sign D1 D2, sign D2 D3, sign E2 E3, sign A3 A4'

# The longest maze yet found, at 692,000 blocks on average. About half of its nights have a count of
# 100,000 or more, which the last map has to shorten, so play until one does.
swan=A2 bear=G4
cat > maze <<'MOVES'
sign D1 D2
sign D5 D4
sign B4 C4
sign C5 C4
gate C1 C2
gate F2 G2
sign A3 A4
sign F5 E5
rest
rest
MOVES

for _ in $(seq 50); do
  play_and_check --town 36357 --head-start 'sign C3 D3, sign E3 D3, sign E2 D2, sign E4 D4'
  if tail -n 12 out | grep -q '[0-9]k'; then exit 0; fi
done

echo "no night was long enough"
exit 1

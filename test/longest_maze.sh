#!/bin/sh
# Plays the built program, $PROGRAM, in the longest maze yet found, where he takes 692,000 blocks on
# average. Each night has to end within two seconds, with a last map that fits the printed route.
set -eu

cat > maze <<'MOVES'
sign D1 D2
sign D5 D4
sign B4 C4
sign C5 C4
gate C1 C2
gate F2 G2
sign A3 A4
sign F5 E5
rest
rest
MOVES

# This limits processor time, so that other work on the machine can't fail the test.
play_within_two_seconds() {
  (
    ulimit -t 2
    exec "$PROGRAM" --town 36357 --bear human \
      --head-start 'sign C3 D3, sign E3 D3, sign E2 D2, sign E4 D4'
  ) < maze > out
}

# Counts the stops on his route, and looks for each count in its own column of the last map.
check_ending() {
  awk '
    function expect(is_right) { if (!is_right) { print "this line is wrong: " $0; exit 1 } }
    function label(count) {
      if (count == 0) return "."
      if (count < 100000) return count "x"
      return count < 100000000 ? int(count / 1000) "k" : "100M+"
    }

    /^His route/ { part = "route"; next }
    /^How often/ { part = "map"; next }
    part == "route" { for (i = 1; i <= NF; i++) visits[$i]++; stops += NF }
    part == "map" && /^[1-5] / {
      rows++
      for (column = 0; column < 7; column++) {
        at = substr("ABCDEFG", column + 1, 1) $1
        shown = substr($0, 4 + 11 * column, 6)
        gsub(/ /, "", shown)
        expect(shown == (at == "A2" ? "[SWAN]" : at == "G4" ? "[BEAR]" : label(visits[at])))
        expect(substr($0, 10 + 11 * column, 5) ~ /^(     |-----|--#--|->>>-|-<<<-)?$/)
      }
    }
    part == "map" && /^After / { blocks = $2; gsub(/,/, "", blocks) }
    END { exit !(rows == 5 && blocks + 1 == stops) }
  ' out
}

# About half of the nights have a count of 100,000 or more, so play until one does.
for _ in $(seq 50); do
  play_within_two_seconds
  check_ending
  if tail -n 12 out | grep -q '[0-9]k'; then exit 0; fi
done

echo "no night was long enough"
exit 1

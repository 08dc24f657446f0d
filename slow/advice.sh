#!/bin/sh
# Holds README.md's advice on head starts to real nights between two computers in town 7. Each of
# its examples needs a row in its table, with the first map's chance, the Swan's wins and the inn
# that it helps. This takes a few minutes: stet build && PROGRAM=tmp/main slow/advice.sh
set -eu

nights=2000
margin=5  # Points. Luck moves the Swan's share of this many nights by about one.

section=$(sed -n '/^## A head start/,/^## What/p' "$(dirname "$0")/../README.md")
examples=$(echo "$section" | grep -oE '[`"](gate|sign) [^`"]*' | cut -c 2- | sort -u)
[ -n "$examples" ]

watch() { "$PROGRAM" --town 7 --swan computer "$@" < /dev/null; }
first_chance() { watch "$@" | awk '/^Swan .* Bear$/ && !seen++ { print $2 }'; }
swan_wins() {
  for _ in $(seq $nights); do watch "$@" | tail -n 1; done |
    awk '/Swan wins/ { wins++ } END { printf "%.0f\n", 100 * wins / NR }'
}

# Takes a row's first cell, and then the options to play it with. Sets $won, and $helps as it's told.
check_row() {
  name=$1
  shift
  row=$(echo "$section" | grep -F "| $name |") || { echo "$name has no row"; exit 1; }
  read -r chance told helps <<ROW
$(echo "$row" | cut -d '|' -f 3- | tr -d '|%')
ROW
  won=$(swan_wins "$@")
  echo "$row, and here the Swan won $won%"
  [ "$(first_chance "$@")" = "$chance%" ]
  [ $((won - told)) -le $margin ]
  [ $((told - won)) -le $margin ]
}

check_row none
usual=$won
echo "$examples" | while read -r list; do
  check_row "\`$list\`" --head-start "$list"
  if [ "$won" -gt "$usual" ]; then [ "$helps" = "the Swan" ]; else [ "$helps" = "the Bear" ]; fi
done

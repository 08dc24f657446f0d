#!/bin/sh
# Checks how long the built program, $PROGRAM, keeps people waiting while it plans. mazes.sh checks
# the wait for a long walk.
set -eu
. "$(dirname "$0")/time_limit.sh"

# Planning is slowest at the start, when the most moves and replies are allowed.
echo plan | within_two_seconds --town 7
[ "$(grep -c ', outlook ' out)" -eq 3 ]

within_two_seconds --town 4 --swan shrewd --bear human < /dev/null
grep -q '^Bear, your move' out

for town in 8127 16589; do
  echo rest | within_two_seconds --town "$town" --bear shrewd
  tail -n 1 out | grep -q ' wins!$'
done

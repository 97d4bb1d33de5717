#!/bin/sh
# Pins the table and the report that the built program, $PROGRAM, makes of the backyard duel.
set -eu
duels=$(dirname "$0")/../duels

"$PROGRAM" solve "$duels/backyard.duel" -o backyard.table > report
grep -q '^Solved 188,160 positions' report
grep -q '^Useless actions: none$' report

# The table and the report don't change unnoticed.
[ "$(sha256sum < backyard.table | cut -c 1-32)" = 66f715a97cdef0471360afa2fc8613fa ]
[ "$(sha256sum < report | cut -c 1-32)" = a98e9987f67ef99dbb4d1feb84305cb1 ]

"$PROGRAM" solve "$duels/backyard.duel" -o /dev/null | cmp - report

"$PROGRAM" solve "$duels/backyard.duel" -o least.table --least 1 | cmp - report
cmp least.table backyard.table

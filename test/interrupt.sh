#!/bin/sh
# Interrupts the built program, $PROGRAM, while it's saving a large table.
set -eu
duels=$(dirname "$0")/../duels

mkdir tables
"$PROGRAM" solve "$duels/backyard.duel" -o tables/table > /dev/null

# The save begins by making a hidden file beside the table. If it has also ended before this loop
# looks, there's nothing to interrupt, and the checks below hold all the same.
"$PROGRAM" solve "$duels/blizzard.duel" -o tables/table > report &
solver=$!
until [ -s report ] || [ "$(ls -A tables)" != table ]; do kill -0 $solver; done
kill -TERM $solver || true
wait $solver || [ $? -eq 143 ]

[ "$(ls -A tables)" = table ]
"$PROGRAM" show tables/table > /dev/null

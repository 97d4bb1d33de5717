#!/bin/sh
# Runs the built program, $PROGRAM, on real files. It starts in an empty folder.
set -eu
duels=$(dirname "$0")/../duels

"$PROGRAM" solve "$duels/backyard.duel" -o backyard.table > report
grep -q '^Solved 188,160 positions' report

"$PROGRAM" --help | grep -q usage

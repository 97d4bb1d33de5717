#!/bin/sh
# Gives the built program, $PROGRAM, real paths that it has to refuse before it solves anything.
set -eu
duels=$(dirname "$0")/../duels

# The arguments are a description, and a path that solve has to refuse within five seconds.
refuses() {
  status=0
  timeout 5 "$PROGRAM" solve "$1" -o "$2" > printed 2> complaint || status=$?
  [ $status -eq 2 ]
  [ ! -s printed ]
}

# This duel has 250 million positions, so there's no time to solve it first.
{
  printf 'rounds 250\nwarmth 10\nstamina 9\nsnowballs 9\n'
  sed -n '/^action/,$p' "$duels/blizzard.duel"
} > largest.duel
cp "$duels/backyard.duel" 'my "best" duel'
refuses largest.duel './my "best" duel'
[ "$(cat complaint)" = "duel: ./my \"best\" duel isn't a table, so it wasn't replaced" ]
cmp 'my "best" duel' "$duels/backyard.duel"

# Nor is there time to find out afterward that the table can't be saved.
mkdir out
echo mine > out/notes
names=$(ls -AR)
refuses largest.duel out
[ "$(cat complaint)" = "duel: \"out\": it's a folder" ]
refuses largest.duel missing/t
[ "$(cat complaint)" = 'duel: "missing/t": no such file or folder' ]
[ "$(ls -AR)" = "$names" ]

# Looking for a table in a pipe would wait for a writer.
mkfifo pipe
refuses "$duels/backyard.duel" pipe

#!/bin/sh
# Checks how the built program, $PROGRAM, rounds small weights and ties in the backyard duel.
set -eu
duels=$(dirname "$0")/../duels

"$PROGRAM" solve "$duels/backyard.duel" -o backyard.table > /dev/null

# The opening loses its duck, and the table keeps its size.
"$PROGRAM" solve "$duels/backyard.duel" -o least.table --least 16 > /dev/null
"$PROGRAM" show least.table | grep -q '^Me.*: throw 144/256, pack 112/256$'
[ "$(wc -c < least.table)" -eq "$(wc -c < backyard.table)" ]

# Here the chances are 1/3, 5/24 and 11/24, and each loses a third of a 256th.
tie='--round 13 --me 1,2,2 --rival 1,3,1'
"$PROGRAM" show backyard.table $tie | grep -q '^Me.*: throw 86/256, lob 53/256, duck 117/256$'
"$PROGRAM" solve "$duels/backyard.duel" -o least.table --least 86 > /dev/null
"$PROGRAM" show least.table $tie | grep -q '^Me.*: throw 108/256, duck 148/256$'

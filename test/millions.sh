#!/bin/sh
# Solves a duel with millions of positions, with the built program, $PROGRAM.
set -eu
duel=$(dirname "$0")/../duels/blizzard.duel

"$PROGRAM" solve "$duel" -o table > report
grep -q '^Solved 16,230,760 positions, and stored each mix in 5 bytes' report
grep -q '^Useless actions: taunt$' report
[ "$(wc -c < table)" -eq $((16 + $(wc -c < "$duel") + 5 * 16230760 + 4)) ]

# The first and the last position in the file.
"$PROGRAM" show table --round 40 --me 1,0,0 --rival 1,0,0 | grep -q '^Me.*: rest 256/256$'
"$PROGRAM" show table --round 1 --me 7,12,6 --rival 7,12,6 | grep -q '^Me.*throw'

# The threads' timing makes no difference.
"$PROGRAM" solve "$duel" -o again | cmp - report
cmp table again

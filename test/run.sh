#!/bin/sh
# Runs the built program, $PROGRAM, on real files and pipes. It starts in an empty folder.
set -eu
duels=$(dirname "$0")/../duels

"$PROGRAM" --help | grep -q usage

"$PROGRAM" solve "$duels/backyard.duel" -o backyard.table > report
grep -q '^Solved 188,160 positions' report
grep -q '^Useless actions: none$' report

# The table and the report don't change unnoticed.
[ "$(sha256sum < backyard.table | cut -c 1-32)" = 66f715a97cdef0471360afa2fc8613fa ]
[ "$(sha256sum < report | cut -c 1-32)" = a98e9987f67ef99dbb4d1feb84305cb1 ]

"$PROGRAM" solve "$duels/backyard.duel" -o /dev/null | cmp - report

"$PROGRAM" solve "$duels/backyard.duel" -o least.table --least 1 | cmp - report
cmp least.table backyard.table

# The opening loses its duck, and the table keeps its size.
"$PROGRAM" solve "$duels/backyard.duel" -o least.table --least 16 > /dev/null
"$PROGRAM" show least.table | grep -q '^Me.*: throw 144/256, pack 112/256$'
[ "$(wc -c < least.table)" -eq "$(wc -c < backyard.table)" ]

# Here the chances are 1/3, 5/24 and 11/24, and each loses a third of a 256th.
tie='--round 13 --me 1,2,2 --rival 1,3,1'
"$PROGRAM" show backyard.table $tie | grep -q '^Me.*: throw 86/256, lob 53/256, duck 117/256$'
"$PROGRAM" solve "$duels/backyard.duel" -o least.table --least 86 > /dev/null
"$PROGRAM" show least.table $tie | grep -q '^Me.*: throw 108/256, duck 148/256$'

# The arguments are a description, and a path that solve has to refuse within five seconds.
refuses() {
  status=0
  timeout 5 "$PROGRAM" solve "$1" -o "$2" > printed 2> complaint || status=$?
  [ $status -eq 2 ]
  [ ! -s printed ]
}

# This duel has 250 million positions, so there's no time to solve it first.
{
  printf 'rounds 250\nwarmth 10\nstamina 9\nsnowballs 9\n'
  sed -n '/^action/,$p' "$duels/blizzard.duel"
} > largest.duel
cp "$duels/backyard.duel" 'my "best" duel'
refuses largest.duel './my "best" duel'
[ "$(cat complaint)" = "duel: ./my \"best\" duel isn't a table, so it wasn't replaced" ]
cmp 'my "best" duel' "$duels/backyard.duel"

# Nor is there time to find out afterward that the table can't be saved.
mkdir out
echo mine > out/notes
names=$(ls -AR)
refuses largest.duel out
[ "$(cat complaint)" = "duel: \"out\": it's a folder" ]
refuses largest.duel missing/t
[ "$(cat complaint)" = 'duel: "missing/t": no such file or folder' ]
[ "$(ls -AR)" = "$names" ]

# Looking for a table in a pipe would wait for a writer.
mkfifo pipe
refuses "$duels/backyard.duel" pipe

# Plays through pipes, and answers only once the seal has arrived. If it were held in a buffer, the
# two sides would wait for each other until the timeout.
mkfifo moves screen
timeout 60 "$PROGRAM" play backyard.table < moves > screen &
game=$!
exec 3> moves
opened=0
while read -r line; do
  case $line in
    Sealed:*)
      seal=${line#Sealed: }
      echo rest >&3
      ;;
    'The seal is'*)
      opening=$(echo "$line" | cut -d '"' -f 2)
      [ "$(printf %s "$opening" | sha256sum)" = "$seal  -" ]
      opened=$((opened + 1))
      ;;
  esac
done < screen
wait $game
[ $opened -ge 2 ]

# Each run has random bytes of its own, so an earlier duel's openings give nothing away.
for _ in 1 2 3 4 5 6 7 8; do
  "$PROGRAM" play backyard.table < /dev/null | grep '^Sealed:'
done > seals
[ "$(sort -u seals | wc -l)" -eq 8 ]

#!/bin/sh
# Plays against the built program, $PROGRAM, through real pipes, and checks its seals.
set -eu
duels=$(dirname "$0")/../duels

"$PROGRAM" solve "$duels/backyard.duel" -o backyard.table > /dev/null

# Plays through pipes, and answers only once the seal has arrived. If it were held in a buffer, the
# two sides would wait for each other until the timeout.
mkfifo moves screen
timeout 60 "$PROGRAM" play backyard.table < moves > screen &
game=$!
exec 3> moves
opened=0
while read -r line; do
  case $line in
    Sealed:*)
      seal=${line#Sealed: }
      echo rest >&3
      ;;
    'The seal is'*)
      opening=$(echo "$line" | cut -d '"' -f 2)
      [ "$(printf %s "$opening" | sha256sum)" = "$seal  -" ]
      opened=$((opened + 1))
      ;;
  esac
done < screen
wait $game
[ $opened -ge 2 ]

# Each run has random bytes of its own, so an earlier duel's openings give nothing away.
for _ in 1 2 3 4 5 6 7 8; do
  "$PROGRAM" play backyard.table < /dev/null | grep '^Sealed:'
done > seals
[ "$(sort -u seals | wc -l)" -eq 8 ]

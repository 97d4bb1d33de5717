#!/bin/sh
# Solves duels between two fighters with the built program, $PROGRAM.
set -eu
duels=$(dirname "$0")/../duels

"$PROGRAM" solve "$duels/giant.duel" -o table > report
grep -q '^Solved 403,200 positions, and stored each mix in 4 bytes' report
grep -q '^Of those, 262,824 can come up' report
grep -qx 'With perfect play, giant is ahead by 0.251861.' report
[ "$(sed -n 's/^Useless actions: //p' report | tr '\n' ' ')" = 'none lob ' ]
[ "$(wc -c < table)" -eq $((16 + $(wc -c < "$duels/giant.duel") + 4 * 403200 + 4)) ]

# With the imp listed first, the report has the same lines in another order.
sed '/^fighter imp/d; s/^fighter giant/fighter imp\
&/' "$duels/giant.duel" > swapped.duel
"$PROGRAM" solve swapped.duel -o /dev/null > swapped
[ "$(grep '^For' swapped | head -n 1)" = 'For imp:' ]
[ "$(sort swapped)" = "$(sort report)" ]

# Noise doesn't add up to a lead, however long the duel.
{
  printf 'rounds 65535\nwarmth 2\nstamina 1\nsnowballs 1\nfighter one\nfighter other\n'
  sed -n '/^action/,$p' "$duels/giant.duel"
} > twins.duel
"$PROGRAM" solve twins.duel -o /dev/null | grep -qx 'With perfect play, the duel is even.'

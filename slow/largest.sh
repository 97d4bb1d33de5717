#!/bin/sh
# Solves the largest duels that the limits allow, with the built program, $PROGRAM. It takes about
# six minutes, 3 GB of memory and 2 GB of disk.
set -eu
folder=$(mktemp -d)
trap 'rm -r "$folder"' EXIT

# The arguments are rounds, warmth, stamina, snowballs, the number of positions, any fighters and
# any least weight.
try() {
  {
    printf 'rounds %s\nwarmth %s\nstamina %s\nsnowballs %s\n' "$1" "$2" "$3" "$4"
    printf '%b\n' "${6-}"
    sed -n '/^action/,$p' "$(dirname "$0")/../duels/blizzard.duel"
    printf 'action hurl\ncosts 2 snowballs\ncosts 2 stamina\nhits for 2\nhits duck for 0\n'
    printf 'action shove\ncosts 2 stamina\nhits pack for 1\nhits lob for 1\n'
  } > "$folder/duel"
  "$PROGRAM" solve "$folder/duel" -o "$folder/table" ${7:+--least "$7"} > "$folder/report"
  grep "^Solved $5 positions, and stored each mix in 7 bytes" "$folder/report"
  "$PROGRAM" show "$folder/table" --me "$2,$3,$4" --rival "$2,$3,$4"
  yes rest | "$PROGRAM" play "$folder/table" | tail -n 1 | grep 'computer wins'
  rm "$folder/table"
}

try 14 16 15 15 234,881,024
try 250 10 9 9 250,000,000
try 65535 5 3 2 235,926,000
try 7 16 15 15 234,881,024 'fighter giant\nlacks duck\nfighter imp'
try 125 10 9 9 250,000,000 'fighter giant\nlacks duck\nfighter imp'
try 65535 5 2 1 235,926,000 'fighter giant\nfighter imp\nstamina 3\nsnowballs 2'
try 65535 5 3 2 235,926,000 '' 16
try 125 10 9 9 250,000,000 'fighter giant\nlacks duck\nfighter imp' 128

# The slowest duels that are known, which mix most of eight actions in nearly every position.
. "$(dirname "$0")/../test/grid.sh"
time_grid() {
  grid_duel "$@" > "$folder/duel"
  began=$(date +%s)
  "$PROGRAM" solve "$folder/duel" -o /dev/null | grep '^Solved'
  echo "That took $(($(date +%s) - began)) seconds."
}

time_grid 1000 32 14 g 10223300 31011031 32110310 01130030 22003000 30022031 20003031 90100013
time_grid 100 18 86 '' 10002110 00110001 30003100 00110002 11101001 01010010 01001120 20101111
time_grid 150 6 214 '' 41010110 10001000 90000011 22010011 10461000 00001011 10201001 00011102

#!/bin/sh
# Times the built program, $PROGRAM, on duels whose matrices are hard for floating point. It
# compares the processor's time with an easy duel's, so a slow or busy machine makes no difference.
set -eu
. "$(dirname "$0")/grid.sh"

# Prints how many milliseconds of the processor it takes to solve a grid_duel.
time_to_solve() (
  grid_duel "$@" > duel
  "$PROGRAM" solve duel -o /dev/null > report || exit
  times > spent
  awk -F '[ms]' 'NR == 2 { printf "%d\n", ($1 * 60 + $2) * 1000 }' spent
)

# Each duel has about 7 million positions.
easy=$(time_to_solve 30 32 14 g \
  10223300 31011031 32110310 01130030 22003000 30322031 20003031 90100013)

expect_quick() {
  hard=$(time_to_solve "$@")
  echo "$hard ms, where the easy duel takes $easy"
  [ "$hard" -lt $((4 * easy)) ]
}

# The same, but f doesn't hit c.
expect_quick 30 32 14 g 10223300 31011031 32110310 01130030 22003000 30022031 20003031 90100013

# Here the values creep toward their limits, so that many cells differ by about a billionth.
expect_quick 40 3 139 '' 22200164 03303004 13100026 01270101 22104233 13031020 23236213 31112100

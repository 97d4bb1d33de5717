# A helper for other scripts, which prints a duel with the eight actions a to h. The arguments are
# rounds, warmth, stamina, the actions that cost a point of stamina, and then a row for each action,
# with a digit for its hit on each.
grid_duel() (
  printf 'rounds %s\nwarmth %s\nstamina %s\nsnowballs 0\n' "$1" "$2" "$3"
  costly=$4
  shift 4
  for action in a b c d e f g h; do
    echo "action $action"
    case $costly in *$action*) echo 'costs 1 stamina' ;; esac
    row=$1
    shift
    for target in a b c d e f g h; do
      rest=${row#?}
      echo "hits $target for ${row%"$rest"}"
      row=$rest
    done
  done
)

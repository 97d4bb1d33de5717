// Finds the positions that can come up in a duel, whatever the players choose.
import bitset { BitSet }
import parallel
import ./duel { Duel }
import ./moves { Moves }
import ./numbering { Numbering }
import ./shapes { FighterId }

// Each part of the work fills a set of its own, and the sets are then joined.
const parts = 16

// Returns the pairs of fighters that each round can begin with, first round first.
pub fn reachable(duel: Duel, numbers: Numbering, moves: Moves) -> List<BitSet> {
  claim result.size == duel.rounds

  fresh = numbers.shapes[0].fighter_id(duel.start(0).me)
  var rounds: List<BitSet> = [BitSet.of([numbers.pair_id(0, fresh, fresh)])]
  while rounds.size < duel.rounds {
    now = rounds[rounds.size - 1]
    next = parallel.fold(
      numbers.shapes[0].count,
      parts,
      BitSet.new(),
      (edit found, shell) => add_successors(edit found, now, numbers, moves, shell),
      (edit found, take part) => found.add_all(part),
    )

    // Once a round leads to the same pairs, so does every round after it.
    if next == now { rounds.grow_to(duel.rounds, next) } else { rounds.push(next) }
  }

  rounds
}

// Both players start alike, so a pair is reachable just when its mirror image is.
fn add_successors(
  edit found: BitSet,
  now: BitSet,
  numbers: Numbering,
  moves: Moves,
  high: FighterId,
) {
  for low in 0..=high {
    if not now.has(numbers.pair_id(0, high, low)) { continue }
    for mine in moves.choices[high].moves {
      for theirs in moves.choices[low].moves {
        (me, rival) = moves.play(mine, theirs)
        if me >= 0 and rival >= 0 and found.add(numbers.pair_id(0, me, rival)) {
          found.add(numbers.pair_id(0, rival, me))
        }
      }
    }
  }
}

// Finds the positions that can come up in a duel, whatever the players choose.
import bitset { BitSet }
import parallel
import ./combinations { CombinationId }
import ./division { Division }
import ./duel { Duel }
import ./moves { BothMoves }
import ./numbering { Pair }

// Each part of the work fills a set of its own, and the sets are then joined.
const parts = 16

// Returns the pairs that each round can begin with, first round first.
pub fn reachable(duel: Duel, division: Division, moves: BothMoves) -> List<BitSet> {
  claim result.size == duel.rounds

  numbers = division.numbers
  starts = List.filled_by(
    duel.fighters.size,
    fighter => numbers.pair_id(numbers.pair_of(duel.start(fighter))),
  )
  var rounds: List<BitSet> = [BitSet.of(starts)]
  while rounds.size < duel.rounds {
    now = rounds[rounds.size - 1]
    next = parallel.fold(
      numbers.combinations[0].count,
      parts,
      BitSet.new(),
      (edit found, first) => add_successors(edit found, now, division, moves, first),
      (edit found, take part) => found.add_all(part),
    )

    // Once a round leads to the same pairs, so does every round after it.
    if next == now { rounds.grow_to(duel.rounds, next) } else { rounds.push(next) }
  }

  rounds
}

// A pair is reachable just when its mirror image is, so each matchup is played only once.
fn add_successors(
  edit found: BitSet,
  now: BitSet,
  division: Division,
  moves: BothMoves,
  first: CombinationId,
) {
  numbers = division.numbers
  for second in 0..division.rival_counts[first] {
    if not now.has(numbers.pair_id(Pair { fighter: 0, me: first, rival: second })) { continue }
    for mine in moves[0].choices[first].moves {
      for theirs in moves[1].choices[second].moves {
        (me, rival) = (moves[0].after(mine, theirs), moves[1].after(theirs, mine))
        if me < 0 or rival < 0 { continue }
        next = Pair { fighter: 0, me, rival }
        if found.add(numbers.pair_id(next)) { found.add(numbers.pair_id(numbers.mirrored(next))) }
      }
    }
  }
}

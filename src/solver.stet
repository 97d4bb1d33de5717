// Works back from the last round to the first, and solves a payoff matrix at every position.
//
// Only two rounds' worths are kept at a time.
import bitset { BitSet }
import parallel
import ./division { Division, is_matchup, no_matchup_is_split }
import ./duel { Duel }
import ./findings { Findings }
import ./matrix { Matrix, Solution, Vector }
import ./mix { ActionSet, LeastWeight, Mix, max_actions, packed_size }
import ./mix_table { append_mix, are_legal_mixes, legal_runs_join, one_more_legal_mix }
import ./moves { of_both_fighters }
import ./numbering { Numbering, Pair }
import ./payoffs { Payoffs, Worth, settled }
import ./reach

// What the solver found out about one fighter, with that fighter as the table's player.
pub data Summary { start: Worth, findings: Findings }

pub data Solved { mixes: List<u8>, least_weight: LeastWeight, summaries: List<Summary> }

// What the start is worth to the first of two fighters. The second's worth is the opposite, but for
// noise. Using both makes the result just the opposite if they trade places, and 0 if they're
// alike.
pub fn Solved.lead(self) -> F64 {
  (@summaries[0].start.value - @summaries[1].start.value) / 2.0
}

// One round's work, which all of the threads read.
type Round {
  number: Int,
  duel: ProofOnly<Duel>,
  numbers: Numbering,
  division: read Division,
  payoffs: Payoffs,
  action_count: Int,
  least_weight: LeastWeight,
  reachable: read BitSet,
}
  claim 1 <= @number <= @numbers.rounds and @action_count == @duel.actions.size
  claim @division.numbers == @numbers
  claim every fighter, moves in @payoffs.moves {
    moves.has_legal_sets(@duel, @numbers.combinations[fighter])
  }

// The bytes are legal mixes for this round's pairs from `first` up to `end`.
spec fn Round.is_covered(self, mixes: [u8], first: Int, end: Int) -> Bool {
  start = @numbers.round_start(@number)
  are_legal_mixes(mixes, @duel, @numbers, @least_weight, start + first, start + end)
}

// What one thread makes of a round's pairs, from the one that's numbered `first` on. It has
// findings for each fighter.
type Run { first: Int, mixes: List<u8>, findings: List<Findings> }

pub fn solve(duel: Duel, numbers: Numbering, least_weight: LeastWeight = 1) -> Solved {
  proved require numbers.is_for(duel)

  // Every position has a mix at its number, which gives nothing to what its player lacks or can't
  // afford, and has no weight under the least.
  claim are_legal_mixes(result.mixes, duel, numbers, least_weight, 0, numbers.position_count())

  moves = of_both_fighters(duel, numbers)
  action_count = duel.actions.size
  division = Division(numbers)
  run_starts = division.run_starts
  var later = final_worths(duel, numbers), worths = List.filled(numbers.pair_count(), settled(0.0))
  var mixes = List<u8>(), findings = List.filled(numbers.fighter_count, Findings {})
  mixes.reserve(numbers.position_count() * packed_size(action_count))

  for at, reachable in reverse reach.reachable(duel, division, moves) {
    // In an invariant, `at` is one more than in the body, so it's the round to be solved next.
    invariant are_legal_mixes(mixes, duel, numbers, least_weight, 0, numbers.round_start(at))

    round = Round {
      number: at + 1,
      duel: proof_only(duel),
      numbers,
      division,
      payoffs: Payoffs { numbers, moves, later },
      action_count,
      least_weight,
      reachable,
    }

    needed = findings.map(found => found.needed)
    runs = parallel.map_parts(edit worths, run_starts, (run, edit part) => {
      round.solve_run(run, edit part, needed)
    })

    spec start = numbers.round_start(round.number)
    for i, run in runs {
      // The mixes so far end just where this run begins.
      invariant are_legal_mixes(mixes, duel, numbers, least_weight, 0, start + run_starts[i])

      spec end = start + run_starts[i + 1]
      proof legal_runs_join(
        mixes,
        run.mixes,
        duel,
        numbers,
        least_weight,
        0,
        start + run_starts[i],
        end,
      )
      mixes.extend(run.mixes)
      for fighter, found in run.findings { findings[fighter].merge(found) }
    }

    swap(edit worths, edit later)
  }

  summaries = List.filled_by(numbers.fighter_count, fighter => {
    Summary {
      start: later[numbers.pair_id(numbers.pair_of(duel.start(fighter)))],
      findings: findings[fighter],
    }
  })

  Solved { mixes, least_weight, summaries }
}

// What each pair is worth once the rounds are used up.
fn final_worths(duel: Duel, numbers: Numbering) -> List<Worth> {
  parallel.filled_by(numbers.pair_count(), id => {
    end = numbers.position_in(duel.rounds + 1, numbers.pair(id))
    settled(F64(duel.outcome(end)?.score else panic("the rounds are used up")))
  })
}

// Fills in the worths of one run's pairs. It doesn't look again into the actions that each fighter
// is already known to need.
simd fn Round.solve_run(self, index: Size, edit worths: [Worth], needed: [ActionSet]) -> Run {
  proved require index < @division.run_count()
  claim @is_covered(result.mixes, @division.run_starts[index], @division.run_starts[index + 1])

  (first, end) = (@division.run_starts[index], @division.run_starts[index + 1])
  var run = Run { first, mixes: [], findings: needed.map(actions => Findings { needed: actions }) }

  // Appending a mix briefly takes up to `max_actions` more bytes.
  run.mixes.reserve(worths.size * packed_size(@action_count) + max_actions)

  var game = Matrix.new(), pair = @division.first_matchup(index), id = first
  loop {
    invariant is_matchup(@numbers, pair) and id == @numbers.pair_id(pair) and id < end
    invariant run.first == first and @is_covered(run.mixes, first, id)

    proof no_matchup_is_split(@division, index, pair)
    mine = @solve_pair(edit game, pair)
    worths[id - first] = @finish_pair(edit run, pair, id, mine)
    id += 1

    mirror = @numbers.mirrored(pair)
    if mirror != pair {
      theirs = if pair.me == pair.rival {
        @payoffs.solve(edit game, mirror)
      } else {
        mine.mirrored()
      }

      worths[id - first] = @finish_pair(edit run, mirror, id, theirs)
      id += 1
    }

    if id == end { return run }
    pair = @division.matchup_after(pair)
  }
}

// A matrix's noise, and the choice among equally good mixes, depend on who has the rows. So
// that goes to the player with the higher combination, and on a tie to each in turn. If it went by
// fighter, the order that they're listed in would change the answers.
inline fn Round.solve_pair(self, edit game: Matrix, pair: Pair) -> Solution {
  if pair.me >= pair.rival { return @payoffs.solve(edit game, pair) }
  @payoffs.solve(edit game, @numbers.mirrored(pair)).mirrored()
}

// Stores the mix of the player who has the solution's rows, and returns what the pair is worth to
// them.
inline fn Round.finish_pair(
  self,
  edit run: Run,
  pair: Pair,
  id: Size,
  solution: Solution,
) -> Worth {
  proved require @numbers.has_pair(pair) and id == @numbers.pair_id(pair)
  proved require @is_covered(run.mixes, run.first, id)
  claim run.first == old run.first and @is_covered(run.mixes, run.first, id + 1)

  chosen = @store(edit run.mixes, run.first, pair, solution.rows)
  worth = Worth { value: solution.value, secured: @payoffs.secured(pair, chosen) }
  if @reachable.has(id) {
    edit findings = run.findings[pair.fighter]
    findings.count(@payoffs.choices(pair).legal, chosen)
    findings.look_for_weakest(@numbers, @number, pair, worth.gain())
    findings.look_for_needed(@payoffs, pair, solution)
  }

  worth
}

// Rounds the player's chances, and appends that mix to those of the pairs from `first` on.
inline fn Round.store(self, edit mixes: List<u8>, first: Int, pair: Pair, chances: Vector) -> Mix {
  spec id = @numbers.pair_id(pair)

  // The mix goes in at this pair's own place.
  proved require @numbers.has_pair(pair) and @is_covered(mixes, first, id)
  claim @is_covered(mixes, first, id + 1)

  chosen = Mix.from_chances(@payoffs.choices(pair).legal, chances, @least_weight)
  append_mix(edit mixes, chosen, @action_count)

  spec start = @numbers.round_start(@number)
  proof numbering.a_pair_has_its_place(@numbers, @number, pair)
  proof one_more_legal_mix(
    old mixes,
    mixes,
    chosen,
    @duel,
    @numbers,
    @least_weight,
    start + first,
    start + id,
  )
  chosen
}

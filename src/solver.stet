// Works back from the last round to the first, and solves a payoff matrix at every position.
//
// Only two rounds' worths are kept at a time.
import bitset { BitSet }
import parallel
import ./duel { Duel }
import ./findings { Findings, Weakest }
import ./matrix { Matrix, Solution, Vector }
import ./mix { ActionSet, LeastWeight, Mix, Share, max_actions, packed_size }
import ./mix_table { append_mix, are_legal_mixes, legal_runs_join }
import ./moves { of_both_sides }
import ./numbering { Numbering, Pair }
import ./payoffs { Payoffs, Worth, settled }
import ./reach
import ./shapes { FighterId }

// What the solver found out about one side, with that side as the table's player.
pub data Summary { start: Worth, findings: Findings }

pub data Solved { mixes: List<u8>, least_weight: LeastWeight, sides: List<Summary> }

// What the start is worth to the first of two sides. The second's worth is the opposite, but for
// noise. Using both makes the result just the opposite if they trade places, and 0 if they're
// alike.
pub fn Solved.lead(self) -> F64 { (@sides[0].start.value - @sides[1].start.value) / 2.0 }

// One round's work, which all of the threads read.
type Round {
  number: Int,
  duel: ProofOnly<Duel>,
  numbers: Numbering,
  payoffs: Payoffs,
  action_count: Int,
  least_weight: LeastWeight,
  reachable: read BitSet,
}
  claim 1 <= @number <= @numbers.rounds and @action_count == @duel.actions.size
  claim every side, moves in @payoffs.moves { moves.has_legal_sets(@duel, @numbers.shapes[side]) }

// The bytes are legal mixes for this round's pairs from `first` up to `end`.
spec fn Round.is_covered(self, mixes: [u8], first: Int, end: Int) -> Bool {
  start = @numbers.round_start(@number)
  are_legal_mixes(mixes, @duel, @numbers, @least_weight, start + first, start + end)
}

// What one thread makes of a round's pairs, from the one that's numbered `first` on. It has
// findings for each side.
type Run { first: Int, mixes: List<u8>, findings: List<Findings> }

// With two sides, a run has this many pairs, half of which are the others' mirror images.
const run_size = 512

// With one side, each run is a shell.
fn run_count(numbers: Numbering) -> Int {
  if numbers.side_count == 1 {
    numbers.shapes[0].count
  } else {
    numbers.pair_count().ceil_div(run_size)
  }
}

fn run_start(numbers: Numbering, run: Int) -> Int {
  if numbers.side_count == 1 { run * run } else { min(run * run_size, numbers.pair_count()) }
}

pub fn solve(duel: Duel, numbers: Numbering, least_weight: LeastWeight = 1) -> Solved {
  proved require numbers.is_for(duel)

  // Every position has a mix at its number, which gives nothing to what its player lacks or can't
  // afford, and has no weight under the least.
  claim are_legal_mixes(result.mixes, duel, numbers, least_weight, 0, numbers.position_count())

  moves = of_both_sides(duel, numbers)
  action_count = duel.actions.size
  run_starts = List.filled_by(run_count(numbers) + 1, run => run_start(numbers, run))
  var later = final_worths(duel, numbers), worths = List.filled(numbers.pair_count(), settled(0.0))
  var mixes = List<u8>(), findings = List.filled(numbers.side_count, Findings {})
  mixes.reserve(numbers.position_count() * packed_size(action_count))

  for at, reachable in reverse reach.reachable(duel, numbers, moves) {
    // In an invariant, `at` is one more than in the body, so it's the round to be solved next.
    invariant are_legal_mixes(mixes, duel, numbers, least_weight, 0, numbers.round_start(at))

    round = Round {
      number: at + 1,
      duel: proof_only(duel),
      numbers,
      payoffs: Payoffs { numbers, moves, later },
      action_count,
      least_weight,
      reachable,
    }

    needed = findings.map(found => found.needed)
    runs = parallel.map_parts(edit worths, run_starts, (run, edit part) => {
      round.solve_run(run, edit part, needed)
    })

    spec start = numbers.round_start(round.number)
    for i, run in runs {
      // The mixes so far end just where this run begins.
      invariant are_legal_mixes(mixes, duel, numbers, least_weight, 0, start + run_starts[i])

      spec end = start + run_starts[i + 1]
      proof legal_runs_join(
        mixes,
        run.mixes,
        duel,
        numbers,
        least_weight,
        0,
        start + run_starts[i],
        end,
      )
      mixes.extend(run.mixes)
      for side, found in run.findings { findings[side].merge(found) }
    }

    swap(edit worths, edit later)
  }

  sides = List.filled_by(numbers.side_count, side => {
    Summary {
      start: later[numbers.pair_id(numbers.pair_of(duel.start(side)))],
      findings: findings[side],
    }
  })

  Solved { mixes, least_weight, sides }
}

// What each pair of fighters is worth once the rounds are used up.
fn final_worths(duel: Duel, numbers: Numbering) -> List<Worth> {
  parallel.filled_by(numbers.pair_count(), id => {
    end = numbers.position_in(duel.rounds + 1, numbers.pair(id))
    settled(F64(duel.outcome(end)?.score else panic("the rounds are used up")))
  })
}

fn Round.solve_run(self, run: Size, edit worths: [Worth], needed: [ActionSet]) -> Run {
  proved require run < run_count(@numbers)
  claim @is_covered(result.mixes, run_start(@numbers, run), run_start(@numbers, run + 1))

  if @numbers.side_count == 1 { return @solve_shell(run, edit worths, needed) }
  @solve_both_sides(run_start(@numbers, run), run_start(@numbers, run + 1), edit worths, needed)
}

// A run doesn't look again into the actions that each side is already known to need.
fn Round.begin_run(self, first: Int, size: Size, needed: [ActionSet]) -> Run {
  var mixes = List<u8>()
  mixes.reserve(size * packed_size(@action_count))
  Run { first, mixes, findings: needed.map(actions => Findings { needed: actions }) }
}

// Fills in the worths of one shell's positions, in a duel with one side.
simd fn Round.solve_shell(self, high: FighterId, edit worths: [Worth], needed: [ActionSet]) -> Run {
  proved require @numbers.side_count == 1 and high < @numbers.shapes[0].count
  claim @is_covered(result.mixes, high * high, (high + 1) * (high + 1))

  var run = @begin_run(high * high, worths.size, needed), game = Matrix.new()
  for low in 0..=high {
    // Each pass stores a pair and then its mirror image.
    invariant run.first == high * high and @is_covered(run.mixes, run.first, run.first + 2 * low)

    pair = Pair { side: 0, me: high, rival: low }
    solution = @payoffs.solve(edit game, pair)
    worths[2 * low] = @store(edit run, pair, solution)
    if low == high { break }

    // The mirror image has the same matrix, seen from the columns' side.
    worths[2 * low + 1] = @store(edit run, @numbers.mirrored(pair), solution.mirrored())
  }

  run
}

// Fills in the worths of the pairs from `first` up to `end`, in a duel with two sides.
fn Round.solve_both_sides(
  self,
  first: Size,
  end: Size,
  edit worths: [Worth],
  needed: [ActionSet],
) -> Run {
  proved require @numbers.side_count == 2
  proved require first % 2 == 0 and end % 2 == 0 and first <= end <= @numbers.pair_count()
  claim @is_covered(result.mixes, first, end)

  var run = @begin_run(first, worths.size, needed), game = Matrix.new()
  for at in 0..(end - first) / 2 {
    invariant run.first == first and @is_covered(run.mixes, first, first + 2 * at)

    // A matrix's noise, and the choice among equally good mixes, depend on who has the rows. So
    // that goes to the fighter with the higher number, and on a tie to each in turn. If it went by
    // side, the order of the fighters would change the answers.
    pair = @numbers.pair(first + 2 * at)
    mirror = @numbers.mirrored(pair)
    mine = if pair.me >= pair.rival {
      @payoffs.solve(edit game, pair)
    } else {
      @payoffs.solve(edit game, mirror).mirrored()
    }

    theirs = if pair.me == pair.rival { @payoffs.solve(edit game, mirror) } else { mine.mirrored() }
    worths[2 * at] = @store(edit run, pair, mine)
    worths[2 * at + 1] = @store(edit run, mirror, theirs)
  }

  run
}

// Rounds one player's chances, appends the mix, and returns what the position is worth to them.
inline fn Round.store(self, edit run: Run, pair: Pair, solution: Solution) -> Worth {
  // The mix goes in at this pair's own place in the run.
  proved require @numbers.has_pair(pair)
  proved require @is_covered(run.mixes, run.first, @numbers.pair_id(pair))
  claim run.first == old run.first and @is_covered(run.mixes, run.first, @numbers.pair_id(pair) + 1)

  choices = @payoffs.choices(pair)
  chosen = to_mix(choices.legal, solution.rows, @least_weight)
  append_mix(edit run.mixes, chosen, @action_count)
  prove @is_covered(run.mixes, run.first, @numbers.pair_id(pair) + 1) by {
    start = @numbers.round_start(@number)
    numbering.a_pair_has_its_place(@numbers, @number, pair)
    mix_table.one_more_legal_mix(
      old run.mixes,
      run.mixes,
      chosen,
      @duel,
      @numbers,
      @least_weight,
      start + run.first,
      start + @numbers.pair_id(pair),
    )
  }

  worth = Worth { value: solution.value, secured: @payoffs.secured(pair, chosen) }
  if not @reachable.has(@numbers.pair_id(pair)) { return worth }

  edit findings = run.findings[pair.side]
  findings.count(choices.legal, chosen)
  rank = numbering.rank(@number, pair)
  if findings.is_new_weakest(worth.gain(), rank) {
    findings.weakest = Weakest {
      gain: worth.gain(),
      rank,
      position: @numbers.position_in(@number, pair),
    }
  }

  // An action with no chance isn't needed here, since this solution does without it.
  for row, move in choices.moves {
    if findings.is_useless(move.action)
        and solution.rows[row] > 0.0
        and @payoffs.needs(pair, row, solution.value) {
      findings.needed |= mix.only(move.action)
    }
  }

  worth
}

// The chances are for the legal actions only, in order.
fn to_mix(legal: ActionSet, chances: Vector, least_weight: LeastWeight) -> Mix {
  claim every action in 0..max_actions {
    if result.weights[action] > 0 { mix.has(legal, action) }
  }

  claim result.has_none_under(least_weight)

  var shares: [Share; max_actions] = [0; max_actions], at = 0
  for action in 0..max_actions {
    if not mix.has(legal, action) { continue }
    if chances[at] == 1.0 { return Mix.always(action) }
    shares[action] = (chances[at] * F64(1 << 40)).to_int() else panic("a chance is from 0 to 1")
    at += 1
  }

  rounded = Mix.rounded(shares)
  if least_weight == 1 { rounded } else { rounded.trimmed(least_weight) }
}

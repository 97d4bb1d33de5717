// Works back from the last round to the first, and solves a payoff matrix at every position.
//
// A win is worth 1, a draw 0 and a loss -1. Only two rounds' worths are kept at a time.
import bitset { BitSet }
import parallel
import ./duel { Duel, Side }
import ./findings { Findings, Weakest }
import ./matrix { Matrix, Solution, Vector, lesser }
import ./mix { ActionSet, LeastWeight, Mix, Share, max_actions, packed_size, whole }
import ./mix_table { append_mix, are_legal_mixes, legal_runs_join }
import ./moves { Choices, Move, Moves, of_both_sides }
import ./numbering { Numbering, Pair }
import ./reach
import ./shapes { FighterId }

// An action is needed where doing without it costs more than this, which is well above the error in
// a matrix's value.
const least_loss = 1e-6

// What a position is worth to the player who's `me` in it.
pub data Worth {
  // With perfect play on both sides.
  value: F64,
  // When they play the stored mixes from here on, against a rival who knows them and makes the
  // most of it.
  secured: F64,
}

// What a perfect rival gains from the rounding. Only noise could make the difference negative.
pub fn Worth.gain(self) -> F64 { matrix.greater(@value - @secured, 0.0) }

// What the solver found out about one side, with that side as the table's player.
pub data Summary { start: Worth, findings: Findings }

pub data Solved { mixes: List<u8>, least_weight: LeastWeight, sides: List<Summary> }

// What the start is worth to the first of two sides. The second's worth is the opposite, but for
// noise. Using both makes the result just the opposite if they trade places, and 0 if they're
// alike.
pub fn Solved.lead(self) -> F64 { (@sides[0].start.value - @sides[1].start.value) / 2.0 }

// One round's work as one side sees it, which all of the threads read.
type Round {
  number: Int,
  side: Side,
  duel: ProofOnly<Duel>,
  numbers: Numbering,
  moves: read Moves,
  rival_moves: read Moves,
  action_count: Int,
  least_weight: LeastWeight,
  reachable: read BitSet,
  // The worths of the round after this one.
  later: [Worth],
}
  claim 1 <= @number <= @numbers.rounds and @side < @numbers.side_count
  claim @action_count == @duel.actions.size and @moves.has_legal_sets(@duel, @numbers.shapes[@side])
  claim @rival_moves.has_legal_sets(@duel, @numbers.shapes[1 - @side])

// The bytes are legal mixes for this round's pairs from `first` up to `end`.
spec fn Round.is_covered(self, mixes: [u8], first: Int, end: Int) -> Bool {
  start = @numbers.round_start(@number)
  are_legal_mixes(mixes, @duel, @numbers, @least_weight, start + first, start + end)
}

// What one thread makes of a round's pairs, from the one that's numbered `first` on. It has
// findings for each side.
type Run { first: Int, mixes: List<u8>, findings: List<Findings> }

// With two sides, a run has this many pairs, half of which are the others' mirror images.
const run_size = 512

// With one side, each run is a shell.
fn run_count(numbers: Numbering) -> Int {
  if numbers.side_count == 1 {
    numbers.shapes[0].count
  } else {
    numbers.pair_count().ceil_div(run_size)
  }
}

fn run_start(numbers: Numbering, run: Int) -> Int {
  if numbers.side_count == 1 { run * run } else { min(run * run_size, numbers.pair_count()) }
}

pub fn solve(duel: Duel, numbers: Numbering, least_weight: LeastWeight = 1) -> Solved {
  proved require numbers.is_for(duel)

  // Every position has a mix at its number, which gives nothing to what its player lacks or can't
  // afford, and has no weight under the least.
  claim are_legal_mixes(result.mixes, duel, numbers, least_weight, 0, numbers.position_count())

  moves = of_both_sides(duel, numbers)
  action_count = duel.actions.size
  run_starts = List.filled_by(run_count(numbers) + 1, run => run_start(numbers, run))
  var later = final_worths(duel, numbers), worths = List.filled(numbers.pair_count(), settled(0.0))
  var mixes = List<u8>(), findings = List.filled(numbers.side_count, Findings {})
  mixes.reserve(numbers.position_count() * packed_size(action_count))

  for at, reachable in reverse reach.reachable(duel, numbers, moves) {
    // In an invariant, `at` is one more than in the body, so it's the round to be solved next.
    invariant are_legal_mixes(mixes, duel, numbers, least_weight, 0, numbers.round_start(at))

    round = Round {
      number: at + 1,
      side: 0,
      duel: proof_only(duel),
      numbers,
      moves: moves[0],
      rival_moves: moves[1],
      action_count,
      least_weight,
      reachable,
      later,
    }

    needed = findings.map(found => found.needed)
    runs = parallel.map_parts(edit worths, run_starts, (run, edit part) => {
      round.solve_run(run, edit part, needed)
    })

    spec start = numbers.round_start(round.number)
    for i, run in runs {
      // The mixes so far end just where this run begins.
      invariant are_legal_mixes(mixes, duel, numbers, least_weight, 0, start + run_starts[i])

      spec end = start + run_starts[i + 1]
      proof legal_runs_join(
        mixes,
        run.mixes,
        duel,
        numbers,
        least_weight,
        0,
        start + run_starts[i],
        end,
      )
      mixes.extend(run.mixes)
      for side, found in run.findings { findings[side].merge(found) }
    }

    swap(edit worths, edit later)
  }

  sides = List.filled_by(numbers.side_count, side => {
    Summary {
      start: later[numbers.pair_id(numbers.pair_of(duel.start(side)))],
      findings: findings[side],
    }
  })

  Solved { mixes, least_weight, sides }
}

inline fn settled(score: F64) -> Worth { Worth { value: score, secured: score } }

// What each pair of fighters is worth once the rounds are used up.
fn final_worths(duel: Duel, numbers: Numbering) -> List<Worth> {
  parallel.filled_by(numbers.pair_count(), id => {
    end = numbers.position_in(duel.rounds + 1, numbers.pair(id))
    settled(F64(duel.outcome(end)?.score else panic("the rounds are used up")))
  })
}

fn Round.solve_run(self, run: Size, edit worths: [Worth], needed: [ActionSet]) -> Run {
  proved require @side == 0 and run < run_count(@numbers)
  claim @is_covered(result.mixes, run_start(@numbers, run), run_start(@numbers, run + 1))

  if @numbers.side_count == 1 { return @solve_shell(run, edit worths, needed) }
  @solve_both_sides(run_start(@numbers, run), run_start(@numbers, run + 1), edit worths, needed)
}

// A run doesn't look again into the actions that each side is already known to need.
fn Round.begin_run(self, first: Int, size: Size, needed: [ActionSet]) -> Run {
  var mixes = List<u8>()
  mixes.reserve(size * packed_size(@action_count))
  Run { first, mixes, findings: needed.map(actions => Findings { needed: actions }) }
}

// Fills in the worths of one shell's positions, in a duel with one side.
simd fn Round.solve_shell(self, high: FighterId, edit worths: [Worth], needed: [ActionSet]) -> Run {
  proved require @numbers.side_count == 1 and high < @numbers.shapes[0].count
  claim @is_covered(result.mixes, high * high, (high + 1) * (high + 1))

  var run = @begin_run(high * high, worths.size, needed), game = Matrix.new()
  for low in 0..=high {
    // Each pass stores a pair and then its mirror image.
    invariant run.first == high * high and @is_covered(run.mixes, run.first, run.first + 2 * low)

    solution = @solve_matrix(edit game, high, low)
    worths[2 * low] = @store(edit run, high, low, solution.rows, solution.value)
    if low == high { break }

    // The mirror image has the same matrix, seen from the columns' side.
    worths[2 * low + 1] = @store(edit run, low, high, solution.columns, -solution.value)
  }

  run
}

// Fills in the worths of the pairs from `first` up to `end`, in a duel with two sides.
fn Round.solve_both_sides(
  self,
  first: Size,
  end: Size,
  edit worths: [Worth],
  needed: [ActionSet],
) -> Run {
  proved require @numbers.side_count == 2 and @side == 0
  proved require first % 2 == 0 and end % 2 == 0 and first <= end <= @numbers.pair_count()
  claim @is_covered(result.mixes, first, end)

  other = Round { ..self, side: 1, moves: @rival_moves, rival_moves: @moves }
  var run = @begin_run(first, worths.size, needed), game = Matrix.new()
  for at in 0..(end - first) / 2 {
    invariant run.first == first and @is_covered(run.mixes, first, first + 2 * at)

    // A matrix's noise, and the choice among equally good mixes, depend on who has the rows. So
    // that goes to the fighter with the higher number, and on a tie to each in turn. If it went by
    // side, the order of the fighters would change the answers.
    Pair { me, rival, .. } = @numbers.pair(first + 2 * at)
    mine = if me >= rival {
      @solve_matrix(edit game, me, rival)
    } else {
      other.solve_matrix(edit game, rival, me).mirrored()
    }

    theirs = if me == rival { other.solve_matrix(edit game, rival, me) } else { mine.mirrored() }
    worths[2 * at] = @store(edit run, me, rival, mine.rows, mine.value)
    worths[2 * at + 1] = other.store(edit run, rival, me, theirs.rows, theirs.value)
  }

  run
}

inline fn Round.solve_matrix(self, edit game: Matrix, me: FighterId, rival: FighterId) -> Solution {
  @fill(edit game, me, rival)
  game.solve()
}

inline fn Round.fill(self, edit game: Matrix, me: FighterId, rival: FighterId) {
  mine = @moves.choices[me].moves
  theirs = @rival_moves.choices[rival].moves
  game.rows = mine.size
  game.columns = theirs.size
  for i, my_move in mine {
    for j, their_move in theirs { game.cells[i][j] = @worth(my_move, their_move).value }
  }
}

inline fn Round.worth(self, mine: Move, theirs: Move) -> Worth {
  (me, rival) = (@moves.after(mine, theirs), @rival_moves.after(theirs, mine))
  if min(me, rival) >= 0 { return @later[@pair_id(me, rival)] }
  settled(F64(Int(me >= 0) - Int(rival >= 0)))
}

inline fn Round.pair_id(self, me: FighterId, rival: FighterId) -> Size {
  @numbers.pair_id(Pair { side: @side, me, rival })
}

// Rounds one player's chances, appends the mix, and returns what the position is worth to them.
inline fn Round.store(
  self,
  edit run: Run,
  me: FighterId,
  rival: FighterId,
  chances: Vector,
  value: F64,
) -> Worth {
  // The mix goes in at this pair's own place in the run.
  proved require @numbers.has_pair(Pair { side: @side, me, rival })
  proved require @is_covered(run.mixes, run.first, @pair_id(me, rival))
  claim run.first == old run.first and @is_covered(run.mixes, run.first, @pair_id(me, rival) + 1)

  choices = @moves.choices[me]
  chosen = to_mix(choices.legal, chances, @least_weight)
  append_mix(edit run.mixes, chosen, @action_count)
  prove @is_covered(run.mixes, run.first, @pair_id(me, rival) + 1) by {
    start = @numbers.round_start(@number)
    numbering.a_pair_has_its_place(@numbers, @number, Pair { side: @side, me, rival })
    mix_table.one_more_legal_mix(
      old run.mixes,
      run.mixes,
      chosen,
      @duel,
      @numbers,
      @least_weight,
      start + run.first,
      start + @pair_id(me, rival),
    )
  }

  worth = Worth { value, secured: @secured(chosen, choices, @rival_moves.choices[rival]) }
  if not @reachable.has(@pair_id(me, rival)) { return worth }

  edit findings = run.findings[@side]
  findings.count(choices.legal, chosen)
  pair = Pair { side: @side, me, rival }
  rank = numbering.rank(@number, pair)
  if findings.is_new_weakest(worth.gain(), rank) {
    findings.weakest = Weakest {
      gain: worth.gain(),
      rank,
      position: @numbers.position_in(@number, pair),
    }
  }

  // An action with no chance isn't needed here, since this solution does without it.
  for row, move in choices.moves {
    if findings.is_useless(move.action) and chances[row] > 0.0 and @needs(me, rival, row, value) {
      findings.needed |= mix.only(move.action)
    }
  }

  worth
}

// Whether a position that has this value would be worth less without one of the player's moves.
fn Round.needs(self, me: FighterId, rival: FighterId, row: Int, value: F64) -> Bool {
  var game = Matrix.new()
  @fill(edit game, me, rival)
  if game.rows == 1 { return true }
  game.rows -= 1
  game.cells[row] = game.cells[game.rows]
  game.solve().value < value - least_loss
}

// The chances are for the legal actions only, in order.
fn to_mix(legal: ActionSet, chances: Vector, least_weight: LeastWeight) -> Mix {
  claim every action in 0..max_actions {
    if result.weights[action] > 0 { mix.has(legal, action) }
  }

  claim result.has_none_under(least_weight)

  var shares: [Share; max_actions] = [0; max_actions], at = 0
  for action in 0..max_actions {
    if not mix.has(legal, action) { continue }
    if chances[at] == 1.0 { return Mix.always(action) }
    shares[action] = (chances[at] * F64(1 << 40)).to_int() else panic("a chance is from 0 to 1")
    at += 1
  }

  rounded = Mix.rounded(shares)
  if least_weight == 1 { rounded } else { rounded.trimmed(least_weight) }
}

// What a mix gets against the rival's best reply to it.
inline fn Round.secured(self, chosen: Mix, mine: Choices, theirs: Choices) -> F64 {
  var totals: Vector = [0.0; max_actions]
  for my_move in mine.moves {
    weight = chosen.weights[my_move.action]
    if weight == 0 { continue }
    for j, their_move in theirs.moves {
      totals[j] += F64(weight) * @worth(my_move, their_move).secured
    }
  }

  var least = totals[0]
  for total in totals[1..theirs.moves.size] { least = lesser(least, total) }
  least / F64(whole)
}

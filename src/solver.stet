// Works back from the last round to the first, and solves a payoff matrix at every position.
//
// A win is worth 1, a draw 0 and a loss -1. Only two rounds' worths are kept at a time.
import bitset { BitSet }
import parallel
import ./duel { Duel, Position }
import ./findings { Findings, Weakest }
import ./matrix { Matrix, Vector, lesser }
import ./mix { ActionSet, Mix, Share, max_actions, packed_size, whole }
import ./mix_table { append_mix, are_legal_mixes, legal_runs_join }
import ./moves { Choices, Move, Moves, of_both_sides }
import ./numbering { Numbering }
import ./shapes { FighterId }
import ./reach

// An action is needed where doing without it costs more than this, which is well above the error in
// a matrix's value.
const least_loss = 1e-6

// What a position is worth to the player who's `me` in it.
pub data Worth {
  // With perfect play on both sides.
  value: F64,
  // When they play the rounded mixes from here on, against a rival who knows them and makes the
  // most of it.
  secured: F64,
}

// What a perfect rival gains from the rounding. Only noise could make the difference negative.
pub fn Worth.gain(self) -> F64 { matrix.greater(@value - @secured, 0.0) }

pub data Solved { mixes: List<u8>, start: Worth, findings: Findings }

// One round's work, which all of the threads read.
type Round {
  number: Int,
  duel: ProofOnly<Duel>,
  numbers: Numbering,
  moves: read Moves,
  action_count: Int,
  reachable: read BitSet,
  // The worths of the round after this one.
  later: [Worth],
}
  claim 1 <= @number <= @numbers.rounds
  claim @action_count == @duel.actions.size and @moves.has_legal_sets(@duel, @numbers.shapes[0])

// The bytes are legal mixes for this round's pairs from `first` up to `end`.
spec fn Round.is_covered(self, mixes: [u8], first: Int, end: Int) -> Bool {
  start = @numbers.round_start(@number)
  are_legal_mixes(mixes, @duel, @numbers, start + first, start + end)
}

// What one thread makes of one shell of a round.
type Shell { mixes: List<u8> = [], findings: Findings }

pub fn solve(duel: Duel, numbers: Numbering) -> Solved {
  proved require numbers.is_for(duel)

  // Every position has a mix at its number, which gives nothing to what its player can't afford.
  claim are_legal_mixes(result.mixes, duel, numbers, 0, numbers.position_count())

  moves = of_both_sides(duel, numbers)
  action_count = duel.actions.size
  shell_starts = List.filled_by(numbers.shapes[0].count + 1, shell => shell * shell)
  var later = final_worths(duel, numbers), worths = List.filled(numbers.pair_count(), settled(0.0))
  var mixes = List<u8>(), findings = Findings {}
  mixes.reserve(numbers.position_count() * packed_size(action_count))

  for at, reachable in reverse reach.reachable(duel, numbers, moves) {
    // In an invariant, `at` is one more than in the body, so it's the round to be solved next.
    invariant are_legal_mixes(mixes, duel, numbers, 0, numbers.round_start(at))

    round = Round {
      number: at + 1,
      duel: proof_only(duel),
      numbers,
      moves: moves[0],
      action_count,
      reachable,
      later,
    }

    shells = parallel.map_parts(edit worths, shell_starts, (high, edit part) => {
      round.solve_shell(high, edit part, findings.needed)
    })

    spec start = numbers.round_start(round.number)
    for high, shell in shells {
      invariant are_legal_mixes(mixes, duel, numbers, 0, start + high * high)

      spec end = start + (high + 1) * (high + 1)
      proof legal_runs_join(mixes, shell.mixes, duel, numbers, 0, start + high * high, end)
      mixes.extend(shell.mixes)
      findings.merge(shell.findings)
    }

    swap(edit worths, edit later)
  }

  fresh = numbers.shapes[0].fighter_id(duel.start(0).me)
  Solved { mixes, start: later[numbers.pair_id(0, fresh, fresh)], findings }
}

inline fn settled(score: F64) -> Worth { Worth { value: score, secured: score } }

// What each pair of fighters is worth once the rounds are used up.
fn final_worths(duel: Duel, numbers: Numbering) -> List<Worth> {
  parallel.filled_by(numbers.pair_count(), id => {
    end = numbers.position_in(duel.rounds + 1, id)
    settled(F64(duel.outcome(end)?.score else panic("the rounds are used up")))
  })
}

// Fills in the worths of one shell's positions. It doesn't look again into the actions that are
// already known to be needed.
fn Round.solve_shell(self, high: FighterId, edit worths: [Worth], needed: ActionSet) -> Shell {
  proved require high < @numbers.shapes[0].count
  claim @is_covered(result.mixes, high * high, (high + 1) * (high + 1))

  var shell = Shell { findings: Findings { needed } }, game = Matrix.new()
  shell.mixes.reserve(worths.size * packed_size(@action_count))
  for low in 0..=high {
    // Each pass stores a pair and then its mirror image.
    invariant @is_covered(shell.mixes, high * high, high * high + 2 * low)

    @fill(edit game, high, low)
    solution = game.solve()
    worths[2 * low] = @store(edit shell, high, low, solution.rows, solution.value)
    if low == high { break }

    // The mirror image has the same matrix, seen from the columns' side.
    worths[2 * low + 1] = @store(edit shell, low, high, solution.columns, -solution.value)
  }

  shell
}

fn Round.fill(self, edit game: Matrix, me: FighterId, rival: FighterId) {
  mine = @moves.choices[me].moves
  theirs = @moves.choices[rival].moves
  game.rows = mine.size
  game.columns = theirs.size
  for i, my_move in mine {
    for j, their_move in theirs { game.cells[i][j] = @worth(my_move, their_move).value }
  }
}

inline fn Round.worth(self, mine: Move, theirs: Move) -> Worth {
  (me, rival) = (@moves.after(mine, theirs), @moves.after(theirs, mine))
  if me >= 0 and rival >= 0 { return @later[@numbers.pair_id(0, me, rival)] }
  settled(F64(Int(me >= 0) - Int(rival >= 0)))
}

// Rounds one player's chances, appends the mix, and returns what the position is worth to them.
fn Round.store(
  self,
  edit shell: Shell,
  me: FighterId,
  rival: FighterId,
  chances: Vector,
  value: F64,
) -> Worth {
  // The mix goes in at this pair's own place in the shell.
  spec first = max(me, rival) * max(me, rival)
  proved require max(me, rival) < @numbers.shapes[0].count
  proved require @is_covered(shell.mixes, first, @numbers.pair_id(0, me, rival))
  claim @is_covered(shell.mixes, first, @numbers.pair_id(0, me, rival) + 1)

  choices = @moves.choices[me]
  chosen = to_mix(choices.legal, chances)
  append_mix(edit shell.mixes, chosen, @action_count)
  prove @is_covered(shell.mixes, first, @numbers.pair_id(0, me, rival) + 1) by {
    start = @numbers.round_start(@number)
    numbering.a_pair_has_its_place(@numbers, @number, 0, me, rival)
    mix_table.one_more_legal_mix(
      old shell.mixes,
      shell.mixes,
      chosen,
      @duel,
      @numbers,
      start + first,
      start + @numbers.pair_id(0, me, rival),
    )
  }

  worth = Worth { value, secured: @secured(chosen, choices, @moves.choices[rival]) }
  if not @reachable.has(@numbers.pair_id(0, me, rival)) { return worth }

  edit findings = shell.findings
  findings.count(choices.legal, chosen)
  if worth.gain() > findings.greatest_gain() {
    findings.weakest = Weakest { gain: worth.gain(), position: @position(me, rival) }
  }

  // An action with no chance isn't needed here, since this solution does without it.
  for row, move in choices.moves {
    if findings.is_useless(move.action) and chances[row] > 0.0 and @needs(me, rival, row, value) {
      findings.needed |= mix.only(move.action)
    }
  }

  worth
}

fn Round.position(self, me: FighterId, rival: FighterId) -> Position {
  Position {
    round: @number,
    me: @numbers.shapes[0].fighter(me),
    rival: @numbers.shapes[0].fighter(rival),
  }
}

// Whether a position that has this value would be worth less without one of the player's moves.
fn Round.needs(self, me: FighterId, rival: FighterId, row: Int, value: F64) -> Bool {
  var game = Matrix.new()
  @fill(edit game, me, rival)
  if game.rows == 1 { return true }
  game.rows -= 1
  game.cells[row] = game.cells[game.rows]
  game.solve().value < value - least_loss
}

// The chances are for the legal actions only, in order.
fn to_mix(legal: ActionSet, chances: Vector) -> Mix {
  claim every action in 0..max_actions {
    if result.weights[action] > 0 { mix.has(legal, action) }
  }

  var shares: [Share; max_actions] = [0; max_actions], at = 0
  for action in 0..max_actions {
    if not mix.has(legal, action) { continue }
    if chances[at] == 1.0 { return Mix.always(action) }
    shares[action] = (chances[at] * F64(1 << 32)).to_int() else panic("a chance is from 0 to 1")
    at += 1
  }

  Mix.rounded(shares)
}

// What a mix gets against the rival's best reply to it.
fn Round.secured(self, chosen: Mix, mine: Choices, theirs: Choices) -> F64 {
  var totals: Vector = [0.0; max_actions]
  for my_move in mine.moves {
    weight = chosen.weights[my_move.action]
    if weight == 0 { continue }
    for j, their_move in theirs.moves {
      totals[j] += F64(weight) * @worth(my_move, their_move).secured
    }
  }

  var least = totals[0]
  for total in totals[1..theirs.moves.size] { least = lesser(least, total) }
  least / F64(whole)
}

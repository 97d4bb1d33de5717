// What the solver notices about the positions that can come up in a duel.
import ./duel { Position }
import ./matrix { Solution }
import ./mix { ActionId, ActionSet, Mix, max_actions }
import ./numbering { Numbering, Pair }
import ./payoffs { Payoffs }

// The position from which a perfect rival gains the most from the rounding. Of several with the
// same gain, it's the one with the lowest rank.
pub data Weakest { gain: F64, rank: Int = 0, position: Position }

pub data Findings {
  reachable: Int = 0,
  // In how many of those positions each action is legal, and has some weight.
  legal: [Int; max_actions] = [0; max_actions],
  picked: [Int; max_actions] = [0; max_actions],
  // The actions that a player would do worse without, in some position.
  needed: ActionSet = 0,
  // It's none if the rounding costs nothing anywhere.
  weakest: Weakest? = none,
}

pub fn Findings.count(edit self, legal: ActionSet, chosen: Mix) {
  @reachable += 1
  for action in 0..max_actions {
    @legal[action] += Int(mix.has(legal, action))
    @picked[action] += Int(chosen.weights[action] > 0)
  }
}

pub inline fn Findings.look_for_weakest(
  edit self,
  numbers: Numbering,
  round: Int,
  pair: Pair,
  gain: F64,
) {
  rank = numbering.rank(round, pair)
  if @is_new_weakest(gain, rank) {
    @weakest = Weakest { gain, rank, position: numbers.position_in(round, pair) }
  }
}

// The player who sees the pair has the solution's rows.
pub inline fn Findings.look_for_needed(
  edit self,
  payoffs: Payoffs,
  pair: Pair,
  solution: Solution,
) {
  choices = payoffs.choices(pair)
  if choices.legal & ~@needed == 0 { return }
  for row, move in choices.moves {
    // An action with no chance isn't needed here, since this solution does without it.
    is_in_doubt = @is_useless(move.action) and solution.rows[row] > 0.0
    if is_in_doubt and payoffs.needs(pair, row, solution.value) { @needed |= mix.only(move.action) }
  }
}

pub fn Findings.greatest_gain(self) -> F64 { @weakest?.gain else 0.0 }

inline fn Findings.is_new_weakest(self, gain: F64, rank: Int) -> Bool {
  known = @weakest else return gain > 0.0
  gain > known.gain or (gain == known.gain and rank < known.rank)
}

pub fn Findings.is_useless(self, action: ActionId) -> Bool { not mix.has(@needed, action) }

pub fn Findings.merge(edit self, other: Findings) {
  @reachable += other.reachable
  for action in 0..max_actions {
    @legal[action] += other.legal[action]
    @picked[action] += other.picked[action]
  }

  @needed |= other.needed
  if other.weakest is some(weak) and @is_new_weakest(weak.gain, weak.rank) { @weakest = weak }
}

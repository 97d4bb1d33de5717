// What the solver notices about the positions that can come up in a duel.
import ./duel { Position }
import ./mix { ActionId, ActionSet, Mix, max_actions }

// The position from which a perfect rival gains the most from the rounding. Of several with the
// same gain, it's the one with the lowest rank.
pub data Weakest { gain: F64, rank: Int = 0, position: Position }

pub data Findings {
  reachable: Int = 0,
  // In how many of those positions each action is legal, and has some weight.
  legal: [Int; max_actions] = [0; max_actions],
  picked: [Int; max_actions] = [0; max_actions],
  // The actions that a player would do worse without, in some position.
  needed: ActionSet = 0,
  // It's none if the rounding costs nothing anywhere.
  weakest: Weakest? = none,
}

pub fn Findings.count(edit self, legal: ActionSet, chosen: Mix) {
  @reachable += 1
  for action in 0..max_actions {
    @legal[action] += Int(mix.has(legal, action))
    @picked[action] += Int(chosen.weights[action] > 0)
  }
}

pub fn Findings.greatest_gain(self) -> F64 { @weakest?.gain else 0.0 }

pub inline fn Findings.is_new_weakest(self, gain: F64, rank: Int) -> Bool {
  known = @weakest else return gain > 0.0
  gain > known.gain or (gain == known.gain and rank < known.rank)
}

pub fn Findings.is_useless(self, action: ActionId) -> Bool { not mix.has(@needed, action) }

pub fn Findings.merge(edit self, other: Findings) {
  @reachable += other.reachable
  for action in 0..max_actions {
    @legal[action] += other.legal[action]
    @picked[action] += other.picked[action]
  }

  @needed |= other.needed
  if other.weakest is some(weak) and @is_new_weakest(weak.gain, weak.rank) { @weakest = weak }
}

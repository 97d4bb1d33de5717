// A mixed strategy, rounded to 256ths, and the few bytes that it's stored in.

part rounding

// A byte has a bit for each action, and a mix for this many packs into seven bytes.
pub const max_actions = 8

// What the weights of a mix add up to.
pub const whole = 256

// An action's place in the designer's list.
pub type ActionId = Int where 0 <= it < max_actions

// A set of actions, in which action i is bit i.
pub type ActionSet = u8

pub inline fn has(set: ActionSet, action: ActionId) -> Bool { (set >> action) & 1 == 1 }

pub inline fn only(action: ActionId) -> ActionSet { u8(1) << action }

pub type Weight = Int where 0 <= it <= whole

// How often to pick each action, out of 256.
pub type Mix { pub readonly weights: [Weight; max_actions] }
  claim @weights.sum() == 256

pub fn Mix.always(action: ActionId) -> Mix {
  claim result.weights[action] == whole

  var weights: [Weight; max_actions] = [0; max_actions]
  weights[action] = whole
  Mix { weights }
}

// The actions that the mix ever picks.
pub fn Mix.support(self) -> ActionSet {
  claim every action in 0..max_actions { has(result, action) == (@weights[action] > 0) }

  var set: ActionSet = 0
  for action in 0..max_actions { set |= u8(@weights[action] > 0) << action }
  set
}

// Returns the action that a roll of a 256-sided die picks. Each action has a run of as many faces
// as its weight.
pub fn Mix.pick(self, roll: u8) -> ActionId {
  claim @weights[result] > 0
  claim @weights[..result].sum() <= roll < @weights[..result + 1].sum()

  var faces = 0
  for action in 0..max_actions {
    faces += @weights[action]
    if roll < faces { return action }
  }

  panic("a mix adds up to 256")
}

// The share that a chance of 1 becomes.
const max_share = 1 << 40

// An action's part of a mix before it's rounded. Only the ratios between shares matter.
pub type Share = Int where 0 <= it <= max_share

// How far a weight is below its share, in units of which a 256th has `shares.sum()`. It's negative
// just if the action got a spare 256th.
spec fn Mix.shortfall(self, shares: [Share; max_actions], action: ActionId) -> Int {
  shares[action] * 256 - @weights[action] * shares.sum()
}

// Rounds each share down to 256ths, and gives what's left to those that lost the most by that.
// Of two that lost the same, the first is served first. Shares may carry floating-point noise, so
// losses within a ten-millionth of a 256th count as the same.
pub fn Mix.rounded(shares: [Share; max_actions]) -> Mix {
  require shares.sum() > 0
  claim every action in 0..max_actions {
    if shares[action] == 0 { result.weights[action] == 0 }
  }

  // No weight is as much as a 256th away from its share.
  claim every action in 0..max_actions {
    (result.weights[action] * shares.sum() - shares[action] * 256).abs() < shares.sum()
  }

  // To get a spare 256th ahead of an earlier action, one has to have lost more, by over a
  // ten-millionth of a 256th. And none gets it ahead of one that lost a millionth more.
  claim every served in 0..max_actions {
    every passed in 0..max_actions {
      if result.shortfall(shares, served) < 0 <= result.shortfall(shares, passed) {
        extra = result.shortfall(shares, served) + shares.sum() - result.shortfall(shares, passed)
        if passed < served {
          extra * 10_000_000 > shares.sum()
        } else {
          -extra * 1_000_000 < shares.sum()
        }
      }
    }
  }

  var rounding = Rounding.down(shares)
  rounding.hand_out_spares(shares)
  Mix { weights: rounding.weights }
}

// The smallest weight, other than 0, that a table's mixes may have.
pub type LeastWeight = Int where 1 <= it <= 128

pub spec fn Mix.has_none_under(self, least: Int) -> Bool {
  every action in 0..max_actions { @weights[action] == 0 or @weights[action] >= least }
}

// Drops the weights under `least`, all at once, and lets the others grow in proportion. If that
// would leave none, the first of the heaviest actions gets everything.
pub fn Mix.trimmed(self, least: LeastWeight) -> Mix {
  claim result.has_none_under(least)
  claim every action in 0..max_actions {
    if @weights[action] == 0 { result.weights[action] == 0 }
  }

  // A weight that stays never shrinks, and is less than a 256th from its share of those that stay.
  spec staying = @weights.sum(weight => if weight >= least { Int(weight) } else { 0 })
  claim every action in 0..max_actions {
    if @weights[action] >= least {
      result.weights[action] >= @weights[action]
        and (result.weights[action] * staying - @weights[action] * 256).abs() < staying
    } else {
      staying == 0 or result.weights[action] == 0
    }
  }

  claim if @has_none_under(least) { result == self }
  claim if staying == 0 {
    any sole in 0..max_actions {
      result.weights[sole] == 256 and every other in 0..max_actions {
        @weights[other] < @weights[sole] or (@weights[other] == @weights[sole] and other >= sole)
      }
    }
  }

  var kept: [Share; max_actions] = [0; max_actions], heaviest: ActionId = 0
  for action in 0..max_actions {
    invariant every i in 0..max_actions {
      kept[i] == if i < action and @weights[i] >= least { Int(@weights[i]) } else { 0 }
    }

    invariant every i in 0..action { @weights[i] <= @weights[heaviest] }
    invariant every i in 0..heaviest { @weights[i] < @weights[heaviest] }

    if @weights[action] >= least { kept[action] = @weights[action] }
    if @weights[action] > @weights[heaviest] { heaviest = action }
  }

  prove kept.sum() == staying and staying <= 256
  if @weights[heaviest] < least { Mix.always(heaviest) } else { Mix.rounded(kept) }
}

// The mix that's stored for these chances, which are for the legal actions only, in order.
pub fn Mix.from_chances(
  legal: ActionSet,
  chances: [F64; max_actions],
  least_weight: LeastWeight,
) -> Mix {
  claim every action in 0..max_actions {
    if result.weights[action] > 0 { has(legal, action) }
  }

  claim result.has_none_under(least_weight)

  var shares: [Share; max_actions] = [0; max_actions], at = 0
  for action in 0..max_actions {
    if not has(legal, action) { continue }
    if chances[at] == 1.0 { return Mix.always(action) }
    shares[action] = (chances[at] * F64(max_share)).to_int() else panic("a chance is from 0 to 1")
    at += 1
  }

  rounded = Mix.rounded(shares)
  if least_weight == 1 { rounded } else { rounded.trimmed(least_weight) }
}

// A packed mix has a byte for the weight of each action but the first, which gets what's left. A
// weight of 256 doesn't fit in a byte, so a mix that always picks action i, other than the first,
// is written as 255 and i + 1. Those add up to more than 256, so they can't be taken for weights.
pub type Packed = [u8; max_actions - 1]

// How many bytes of a packed mix can be other than zero, in a duel with this many actions.
pub fn packed_size(action_count: Int) -> Int { max(action_count - 1, 2) }

pub fn Mix.pack(self) -> Packed {
  var bytes: Packed = [0; max_actions - 1]
  for action in 1..max_actions {
    if @weights[action] == whole { return [255, u8(action + 1), 0, 0, 0, 0, 0] }
    bytes[action - 1] = u8(@weights[action])
  }

  bytes
}

// Returns none for bytes that no mix packs to.
pub fn Mix.unpack(bytes: Packed) -> Mix? {
  var weights: [Weight; max_actions] = [0; max_actions], given = 0
  for action in 1..max_actions {
    weights[action] = bytes[action - 1]
    given += weights[action]
  }

  if given <= whole {
    weights[0] = whole - given
    return Mix { weights }
  }

  [255, mark, 0, 0, 0, 0, 0] = bytes else return none
  Mix.always(try ActionId.of(Int(mark) - 1))
}

// A mix reads back as it was written.
pub proof fn packing_loses_nothing(mix: Mix) { claim Mix.unpack(mix.pack()) == mix }

// A table can leave off the bytes past `packed_size`.
pub proof fn spare_bytes_are_zero(mix: Mix, action_count: Int) {
  require 1 <= action_count <= max_actions
  require every action in action_count..max_actions { mix.weights[action] == 0 }
  claim every at in packed_size(action_count)..max_actions - 1 { mix.pack()[at] == 0 }
}

import random
import ./model

test "what's left after rounding down goes to those that lost the most" {
  expect Mix.rounded([1, 1, 1, 0, 0, 0, 0, 0]).weights == [86, 85, 85, 0, 0, 0, 0, 0]
  expect Mix.rounded([0, 1, 0, 2, 0, 0, 0, 0]).weights == [0, 85, 0, 171, 0, 0, 0, 0]
  expect Mix.rounded([1, 0, 0, 0, 0, 0, 0, 1 << 40]) == Mix.always(7)
}

test "rounding moves no weight by as much as a 256th" (shares: [Share; max_actions]) {
  total = shares.sum()
  if total == 0 { return }
  for action, weight in Mix.rounded(shares).weights {
    expect (weight * total - shares[action] * whole).abs() < total
  }
}

test "each legal action's weight is within a 256th of its chance" (legal: ActionSet, seed: Int) {
  actions = List.filled_by(max_actions, id => id).filter(id => has(legal, id))
  if actions.is_empty() { return }

  // The sizes are far apart, so that some mixes are almost pure.
  var rng = random.new(seed), chances = [0.0; max_actions]
  sizes = actions.map(_ => rng.between(1, 1 << rng.below(12)))
  for at, size in sizes { chances[at] = F64(size) / F64(sizes.sum()) }

  weights = Mix.from_chances(legal, chances, 1).weights
  for at, action in actions {
    expect (F64(weights[action]) - 256.0 * chances[at]).abs() < 1.0
  }
}

test "an action is picked by as many rolls as its weight" (shares: [Share; max_actions]) {
  if shares.sum() == 0 { return }
  mix = Mix.rounded(shares)
  var picks = [0; max_actions]
  for roll in 0..whole { picks[mix.pick(u8(roll))] += 1 }
  for action in 0..max_actions { expect picks[action] == mix.weights[action] }
}

fn after_trimming(weights: [Share; max_actions], least: LeastWeight) -> [Weight; max_actions] {
  require weights.sum() == whole

  Mix.rounded(weights).trimmed(least).weights
}

test "a weight under the least is dropped, and one that's just the least stays" {
  opening: [Share; max_actions] = [142, 0, 3, 111, 0, 0, 0, 0]
  expect after_trimming(opening, 3) == [142, 0, 3, 111, 0, 0, 0, 0]
  expect after_trimming(opening, each(4, 16, 111)) == [144, 0, 0, 112, 0, 0, 0, 0]
}

test "weights are dropped all at once, even one that could have grown to the least" {
  expect after_trimming([142, 0, 3, 111, 0, 0, 0, 0], 112) == [256, 0, 0, 0, 0, 0, 0, 0]
}

test "of those that lose the same as they grow, the first is served first, even if it's lighter" {
  expect after_trimming([16, 20, 80, 140, 0, 0, 0, 0], 17) == [0, 22, 85, 149, 0, 0, 0, 0]
}

test "if every weight is under the least, the first of the heaviest gets everything" {
  expect after_trimming([0, 85, 85, 86, 0, 0, 0, 0], 87) == Mix.always(3).weights
  expect after_trimming([0, 2, 127, 127, 0, 0, 0, 0], 128) == Mix.always(2).weights
  expect after_trimming([32; max_actions], 33) == Mix.always(0).weights
}

// Small shares give many ties.
test "trimming agrees with the plain version" (sizes: [u8; max_actions], least: LeastWeight) {
  limit = each(4, 256)
  var shares: [Share; max_actions] = [0; max_actions]
  for action, size in sizes { shares[action] = Int(size) % limit }
  if shares.sum() == 0 { return }
  mix = Mix.rounded(shares)
  expect mix.trimmed(least).weights.map(weight => Int(weight))
    == model.trimmed(mix.weights.map(weight => Int(weight)), least)
}

test "the packed form" {
  expect Mix.always(0).pack() == [0, 0, 0, 0, 0, 0, 0]
  expect Mix.always(1).pack() == [255, 2, 0, 0, 0, 0, 0]
  expect Mix.rounded([0, 255, 1, 0, 0, 0, 0, 0]).pack() == [255, 1, 0, 0, 0, 0, 0]
  expect Mix.unpack([255, 9, 0, 0, 0, 0, 0]) is none
  expect Mix.unpack([200, 57, 0, 0, 0, 0, 0]) is none
}

test "only the bytes that a mix packs to are read" (bytes: Packed) {
  if Mix.unpack(bytes) is some(mix) { expect mix.pack() == bytes }
}

test "what's left after rounding down goes to those that lost the most" {
  expect Mix.rounded([1, 1, 1, 0, 0, 0, 0, 0]).weights == [86, 85, 85, 0, 0, 0, 0, 0]
  expect Mix.rounded([0, 1, 0, 2, 0, 0, 0, 0]).weights == [0, 85, 0, 171, 0, 0, 0, 0]
  expect Mix.rounded([1, 0, 0, 0, 0, 0, 0, 1 << 40]) == Mix.always(7)
}

test "rounding moves no weight by as much as a 256th" (shares: [Share; max_actions]) {
  total = shares.sum()
  if total == 0 { return }
  for action, weight in Mix.rounded(shares).weights {
    expect (weight * total - shares[action] * whole).abs() < total
  }
}

test "an action is picked by as many rolls as its weight" (shares: [Share; max_actions]) {
  if shares.sum() == 0 { return }
  mix = Mix.rounded(shares)
  var picks = [0; max_actions]
  for roll in 0..whole { picks[mix.pick(u8(roll))] += 1 }
  for action in 0..max_actions { expect picks[action] == mix.weights[action] }
}

test "the packed form" {
  expect Mix.always(0).pack() == [0, 0, 0, 0, 0, 0, 0]
  expect Mix.always(1).pack() == [255, 2, 0, 0, 0, 0, 0]
  expect Mix.rounded([0, 255, 1, 0, 0, 0, 0, 0]).pack() == [255, 1, 0, 0, 0, 0, 0]
  expect Mix.unpack([255, 9, 0, 0, 0, 0, 0]) is none
  expect Mix.unpack([200, 57, 0, 0, 0, 0, 0]) is none
}

test "only the bytes that a mix packs to are read" (bytes: Packed) {
  if Mix.unpack(bytes) is some(mix) { expect mix.pack() == bytes }
}

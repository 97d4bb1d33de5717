import ./description
import ./duel { Position }
import ./model
import ./numbering { Numbering }
import ./samples

fn expect_same_as_model(text: Str) {
  rules = description.parse(text)
  numbers = Numbering(rules)
  var found = Set<Position>()
  for at, pairs in reachable(rules, Division(numbers), moves.of_both_fighters(rules, numbers)) {
    for id in pairs.iter() { found.add(numbers.position_in(at + 1, numbers.pair(id))) }
  }

  expect found == model.reachable(rules)
}

test "the positions that can come up are those that a plain search finds" (seed: Int) {
  expect_same_as_model(samples.random_duel(seed))
}

test "the positions that can come up between two fighters are found from both sides" (seed: Int) {
  expect_same_as_model(samples.random_match(seed))
}

test "a long duel, whose rounds settle down" {
  expect_same_as_model(samples.guessing.replace("rounds 2", "rounds 12"))
}

test "a duel that can't last to its final round" {
  expect_same_as_model("rounds 9\nwarmth 3\nstamina 0\nsnowballs 0\naction pelt\nhits for 1")
}

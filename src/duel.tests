const throw = 0
const duck = 1
const pack = 2

fn sample() -> Duel {
  Duel {
    rounds: 5,
    warmth: 3,
    capacity: Supplies { stamina: 4, snowballs: 2 },
    starting_snowballs: 1,
    actions: [
      Action {
        name: "throw",
        cost: Supplies { stamina: 1, snowballs: 1 },
        damage: [1, 0, 2, 0, 0, 0, 0, 0],
      },
      Action { name: "duck", cost: Supplies { stamina: 2 } },
      Action { name: "pack", gain: Supplies { stamina: 1, snowballs: 2 } },
    ],
  }
}

fn fighter(warmth: Amount, stamina: Amount, snowballs: Amount) -> Fighter {
  Fighter { warmth, stamina, snowballs }
}

test "an action is legal if it can be paid for" {
  expect sample().legal_actions(fighter(1, 2, 1)) == 0b111
  expect sample().legal_actions(fighter(1, 1, 1)) == 0b101
  expect sample().legal_actions(fighter(1, 2, 0)) == 0b110
  expect sample().legal_actions(fighter(1, 0, 2)) == 0b100
}

test "both actions happen at once, and a gain past the capacity is lost" {
  duel = sample()
  expect duel.advance(duel.start(), throw, throw)
    == Position { round: 2, me: fighter(2, 3, 0), rival: fighter(2, 3, 0) }
  expect duel.advance(duel.start(), throw, duck)
    == Position { round: 2, me: fighter(3, 3, 0), rival: fighter(3, 2, 1) }
  expect duel.advance(duel.start(), pack, throw)
    == Position { round: 2, me: fighter(1, 4, 2), rival: fighter(3, 3, 0) }
}

fn outcome_with(round: Int, mine: Amount, theirs: Amount) -> Outcome? {
  sample().outcome(Position { round, me: fighter(mine, 0, 0), rival: fighter(theirs, 4, 2) })
}

test "the warmer player wins, once someone is out or the rounds are used up" {
  expect outcome_with(5, 3, 1) is none
  expect outcome_with(6, 3, 1) == :win
  expect outcome_with(6, 2, 2) == :draw
  expect outcome_with(2, 0, 1) == :loss
  expect outcome_with(2, 0, 0) == :draw
}

test "an action can be named by its start, if no other starts that way" {
  named = Duel { ..sample(), actions: ["packs", "pack", "duck"].map(name => Action { name }) }
  expect named.find_action("d") == 2
  expect named.find_action("pack") == 1
  expect named.find_action(each("pa", "", "ducks")) is none
}

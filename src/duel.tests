const throw = 0
const duck = 1
const pack = 2

fn sample() -> Duel {
  Duel {
    rounds: 5,
    fighters: [
      Fighter { warmth: 3, capacity: Supplies { stamina: 4, snowballs: 2 }, starting_snowballs: 1 },
    ],
    actions: [
      Action {
        name: "throw",
        cost: Supplies { stamina: 1, snowballs: 1 },
        damage: [1, 0, 2, 0, 0, 0, 0, 0],
      },
      Action { name: "duck", cost: Supplies { stamina: 2 } },
      Action { name: "pack", gain: Supplies { stamina: 1, snowballs: 2 } },
    ],
  }
}

fn player(warmth: Amount, stamina: Amount, snowballs: Amount) -> Player {
  Player { warmth, stamina, snowballs }
}

test "an action is legal if it can be paid for" {
  expect sample().legal_actions(player(1, 2, 1)) == 0b111
  expect sample().legal_actions(player(1, 1, 1)) == 0b101
  expect sample().legal_actions(player(1, 2, 0)) == 0b110
  expect sample().legal_actions(player(1, 0, 2)) == 0b100
}

test "both actions happen at once, and a gain past the capacity is lost" {
  duel = sample()
  expect duel.advance(duel.start(0), throw, throw)
    == Position { round: 2, me: player(2, 3, 0), rival: player(2, 3, 0) }
  expect duel.advance(duel.start(0), throw, duck)
    == Position { round: 2, me: player(3, 3, 0), rival: player(3, 2, 1) }
  expect duel.advance(duel.start(0), pack, throw)
    == Position { round: 2, me: player(1, 4, 2), rival: player(3, 3, 0) }
}

fn outcome_with(round: Int, mine: Amount, theirs: Amount) -> Outcome? {
  sample().outcome(Position { round, me: player(mine, 0, 0), rival: player(theirs, 4, 2) })
}

test "the warmer player wins, once someone is out or the rounds are used up" {
  expect outcome_with(5, 3, 1) is none
  expect outcome_with(6, 3, 1) == :win
  expect outcome_with(6, 2, 2) == :draw
  expect outcome_with(2, 0, 1) == :loss
  expect outcome_with(2, 0, 0) == :draw
}

test "an action can be named by its start, if no other starts that way" {
  named = Duel { ..sample(), actions: ["packs", "pack", "duck"].map(name => Action { name }) }
  expect named.find_action(0, "d") == 2
  expect named.find_action(0, "pack") == 1
  expect named.find_action(0, each("pa", "", "ducks")) is none
}

fn giant_and_imp() -> Duel {
  giant = Fighter {
    name: "giant",
    warmth: 6,
    capacity: Supplies { stamina: 2, snowballs: 1 },
    starting_snowballs: 0,
    lacks: mix.only(duck),
  }

  Duel { ..sample(), fighters: [giant, Fighter { ..sample().fighters[0], name: "imp" }] }
}

fn imp(warmth: Amount, stamina: Amount, snowballs: Amount) -> Player {
  Player { fighter: 1, warmth, stamina, snowballs }
}

test "an action is illegal for just the fighter that lacks it" {
  expect giant_and_imp().legal_actions(player(1, 2, 1)) == 0b101
  expect giant_and_imp().legal_actions(imp(1, 2, 1)) == 0b111
}

test "each fighter has its own start and its own capacity" {
  duel = giant_and_imp()
  expect duel.start(0) == Position { round: 1, me: player(6, 2, 0), rival: imp(3, 4, 1) }
  expect duel.start(1) == duel.start(0).mirrored()
  expect duel.advance(duel.start(0), pack, pack)
    == Position { round: 2, me: player(6, 2, 1), rival: imp(3, 4, 2) }
}

test "an action that a fighter lacks is found only by its whole name" {
  named = Duel {
    ..giant_and_imp(),
    actions: ["packs", "pack", "duck"].map(name => Action { name }),
  }

  expect named.find_action(0, "pack") == 1
  expect named.find_action(0, "pa") == 0
  expect named.find_action(1, "pa") is none
  expect giant_and_imp().find_action(0, "d") is none
}

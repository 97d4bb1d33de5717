import ./description
import ./duel { Player }

fn numbering_of(rounds: Int, warmth: Int, stamina: Int, snowballs: Int) -> Numbering {
  settings = "rounds {rounds}\nwarmth {warmth}\nstamina {stamina}\nsnowballs {snowballs}"
  Numbering(description.parse("{settings}\naction rest"))
}

test "pairs are numbered in shells" {
  expect List.filled_by(9, id => shell_pair(id))
    == [(0, 0), (1, 0), (0, 1), (1, 1), (2, 0), (0, 2), (2, 1), (1, 2), (2, 2)]
}

fn every_combination(
  fighter: FighterId,
  warmth: Int,
  stamina: Int,
  snowballs: Int,
) -> List<Player> {
  var players = List<Player>()
  for w in 1..=warmth {
    for s in 0..=stamina {
      for b in 0..=snowballs {
        players.push(Player { fighter, warmth: w, stamina: s, snowballs: b })
      }
    }
  }

  players
}

test "the positions take up every number once" {
  (rounds, warmth, stamina, snowballs) = (each(1, 3), each(1, 2), each(0, 3), each(0, 2))
  numbering = numbering_of(rounds, warmth, stamina, snowballs)
  players = every_combination(0, warmth, stamina, snowballs)
  var numbers = List<Int>()
  for round in 1..=rounds {
    for me in players {
      for rival in players {
        numbers.push(numbering.number(Position { round, me, rival }))
      }
    }
  }

  expect numbers.sorted() == List.filled_by(numbering.position_count(), number => number)
}

test "a duel that's too large is refused" {
  expect numbering_of(14, 16, 15, 15).position_count() == 234_881_024
  expect numbering_of(15, 16, 15, 15) fails TooLarge.positions(251_658_240)
  expect numbering_of(1, 4097, 0, 0) fails TooLarge.combinations(0, 4097)
  expect numbering_of(65_535, 65_535, 65_535, 65_535) fails TooLarge.combinations(0, _)
}

// The arguments are the fighters' own lines. Without any, a fighter has one combination.
fn numbering_between(rounds: Int, first: Str, second: Str) -> Numbering {
  shared_lines = "rounds {rounds}\nwarmth 1\nstamina 0\nsnowballs 0\naction rest"
  Numbering(description.parse("{shared_lines}\nfighter a\n{first}\nfighter b\n{second}"))
}

test "both sides' positions take up every number once" {
  (warmth, stamina, snowballs) = (each(1, 3), each(0, 1), each(0, 2))
  numbering = numbering_between(2, "warmth {warmth}\nstamina {stamina}", "snowballs {snowballs}")
  var numbers = List<Int>()
  for round in 1..=2 {
    for me in every_combination(0, warmth, stamina, 0) {
      for rival in every_combination(1, 1, 0, snowballs) {
        position = Position { round, me, rival }
        numbers.extend([numbering.number(position), numbering.number(position.mirrored())])
        expect not numbering.has(Position { round, me, rival: me })
      }
    }
  }

  expect numbers.sorted() == List.filled_by(numbering.position_count(), number => number)
}

test "the order of two fighters' pairs stays the same, so that old tables can be read" {
  numbering = numbering_between(1, "warmth 2", "warmth 3")
  expect List
      .filled_by(8, id => numbering.pair(id))
      .map(pair => (pair.fighter, pair.me, pair.rival))
    == [(0, 0, 0), (1, 0, 0), (0, 0, 1), (1, 1, 0), (0, 0, 2), (1, 2, 0), (0, 1, 0), (1, 0, 1)]
}

test "one limit is for each fighter, and the other counts both sides" {
  expect numbering_between(7, "warmth 4096", "warmth 4096").position_count() == 234_881_024
  expect numbering_between(250, "warmth 500", "warmth 1000").position_count() == 250_000_000
  expect numbering_between(251, "warmth 500", "warmth 1000") fails TooLarge.positions(251_000_000)
  expect numbering_between(1, "warmth 4097", "") fails TooLarge.combinations(0, 4097)
  expect numbering_between(1, "", "warmth 4097") fails TooLarge.combinations(1, 4097)
}

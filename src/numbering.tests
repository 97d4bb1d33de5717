import ./description

fn numbering_of(rounds: Int, warmth: Int, stamina: Int, snowballs: Int) -> Numbering {
  settings = "rounds {rounds}\nwarmth {warmth}\nstamina {stamina}\nsnowballs {snowballs}"
  Numbering(description.parse("{settings}\naction rest"))
}

test "pairs are numbered in shells" {
  expect List.filled_by(9, id => pair(id))
    == [(0, 0), (1, 0), (0, 1), (1, 1), (2, 0), (0, 2), (2, 1), (1, 2), (2, 2)]
}

test "the positions take up every number once" {
  (rounds, warmth, stamina, snowballs) = (each(1, 3), each(1, 2), each(0, 3), each(0, 2))
  numbering = numbering_of(rounds, warmth, stamina, snowballs)
  var fighters = List<Fighter>(), numbers = List<Int>()
  for w in 1..=warmth {
    for s in 0..=stamina {
      for b in 0..=snowballs {
        fighters.push(Fighter { warmth: w, stamina: s, snowballs: b })
      }
    }
  }

  for round in 1..=rounds {
    for me in fighters {
      for rival in fighters {
        numbers.push(numbering.number(Position { round, me, rival }))
      }
    }
  }

  expect numbers.sorted() == List.filled_by(numbering.position_count(), number => number)
}

test "a duel that's too large is refused" {
  expect numbering_of(14, 16, 15, 15).position_count() == 234_881_024
  expect numbering_of(15, 16, 15, 15) fails TooLarge.positions(251_658_240)
  expect numbering_of(1, 4097, 0, 0) fails TooLarge.fighters(4097)
  expect numbering_of(65_535, 65_535, 65_535, 65_535) fails TooLarge.fighters(_)
}

// Small duels for the tests of several modules, and a way to read their tables.
import random
import ./description
import ./duel { Position }
import ./mix_table { Table }

// Throwing hits anyone who isn't ducking, and lobbing hits only those who are. There's one
// snowball each, so the duel is a guessing game.
pub const guessing = """
  rounds 2
  warmth 1
  stamina 2
  snowballs 1
  starting_snowballs 1
  action throw
    costs 1 snowball
    hits for 1
    hits duck for 0
  action duck
    costs 1 stamina
  action pack
    gains 1 snowball
  """

// The same game, made long enough for the rounding to add up.
pub fn long_guessing() -> Text {
  guessing.replace("rounds 2", "rounds 8").replace("warmth 1", "warmth 2") + "\ngains 1 stamina"
}

pub const rock_paper_scissors = """
  rounds 1
  warmth 1
  stamina 0
  snowballs 0
  action rock
    hits scissors for 1
  action paper
    hits rock for 1
  action scissors
    hits paper for 1
  """

// Waiting is the only free action, and nobody needs it: there's stamina to shove in every round.
pub const shoving = """
  rounds 2
  warmth 2
  stamina 2
  snowballs 0
  starting_snowballs 0
  action shove
    costs 1 stamina
    hits for 1
  action wait
  """

// Resting is the only free action, and it's needed.
pub const taunting = """
  rounds 2
  warmth 2
  stamina 1
  snowballs 0
  starting_snowballs 0
  action shove
    costs 1 stamina
    hits for 1
  action taunt
    costs 1 stamina
  action rest
    gains 1 stamina
  """

// The giant is warmer, but can't duck, and holds only one snowball.
pub const giant_and_imp = """
  rounds 3
  warmth 2
  stamina 2
  snowballs 2
  starting_snowballs 2
  fighter giant
    warmth 3
    snowballs 1
    starting_snowballs 1
    lacks duck
  fighter imp
  action throw
    costs 1 stamina
    costs 1 snowballs
    hits duck for 0
    hits rest for 2
    hits for 1
  action lob
    costs 1 stamina
    costs 1 snowballs
    hits duck for 2
  action duck
    costs 1 stamina
  action pack
    costs 1 stamina
    gains 2 snowballs
  action rest
    gains 3 stamina
  """

// Describes a duel with up to 8 actions and about 1,000 positions. Each attack misses some actions,
// so that there's often something to guess.
pub fn random_duel(seed: Int) -> Text {
  var rng = random.new(seed)
  snowballs = rng.between(0, 2)
  var text = "rounds {rng.between(1, 4)}\nwarmth {rng.between(1, 3)}\nstamina {rng.between(0, 2)}\n"
  text.add("snowballs {snowballs}\nstarting_snowballs {rng.between(0, snowballs)}\n")
  names = ["a", "b", "c", "d", "e", "f", "g", "h"].first_items(rng.between(1, 8))
  free = rng.below(names.size)
  for id, name in names {
    text.add("action {name}\n")
    for supply in ["stamina", "snowballs"] {
      if id != free and rng.chance(0.4) { text.add("costs {rng.between(1, 2)} {supply}\n") }
      if rng.chance(0.3) { text.add("gains {rng.between(1, 2)} {supply}\n") }
    }

    for target in names {
      if rng.chance(0.4) { text.add("hits {target} for {rng.between(1, 2)}\n") }
    }
  }

  text
}

// Describes a duel of at most 27 positions, whose actions are all free. Each action hits the next,
// so most positions need a mix, and its chances are simple fractions that often tie in the
// rounding.
pub fn random_circle(seed: Int) -> Text {
  var rng = random.new(seed)
  var text = "rounds {rng.between(2, 3)}\nwarmth {rng.between(2, 3)}\nstamina 0\nsnowballs 0\n"
  names = ["a", "b", "c", "d"].first_items(rng.between(3, 4))
  for id, name in names {
    text.add("action {name}\n")
    for at, target in names {
      if at == (id + 1) % names.size or rng.chance(0.2) {
        text.add("hits {target} for {rng.between(1, 2)}\n")
      }
    }
  }

  text
}

// A fighter for a duel that has none. It may have any setting of its own, and may lack any action
// but the first free one.
pub fn random_fighter(base: Str, name: Str, seed: Int) -> Text {
  var rng = random.new(seed), text = "fighter {name}\n"
  if rng.chance(0.4) { text.add("warmth {rng.between(1, 3)}\n") }
  if rng.chance(0.5) { text.add("stamina {rng.between(0, 2)}\n") }
  if rng.chance(0.5) {
    snowballs = rng.between(0, 2)
    text.add("snowballs {snowballs}\nstarting_snowballs {rng.between(0, snowballs)}\n")
  }

  actions = description.parse(base).actions
  free = actions.find_where(action => action.is_free())
  for id, action in actions {
    if id != free and rng.chance(0.25) { text.add("lacks {action.name}\n") }
  }

  text
}

// A random duel between a giant and an imp.
pub fn random_match(seed: Int) -> Text {
  base = random_duel(seed)
  base + random_fighter(base, "giant", seed ^ 1) + random_fighter(base, "imp", seed ^ 2)
}

pub fn stored_weights(stored: Table) -> Map<Position, List<Int>> {
  var weights = Map<Position, List<Int>>()
  for number in 0..stored.numbering.position_count() {
    position = stored.numbering.position(number)
    weights[position] = stored.mix_at(position).weights.map(weight => Int(weight))
  }

  weights
}

// These tests play against the real main, on a simulated machine.
import codec
import random
import sha256
import server/scenarios { becomes_true, run_command, start_command, write_file }
import ./description
import ./model
import ./samples
import ./tool { refused, saved_table, with_table, with_tool }

// The rest of each line that has this text in it.
fn after_each(output: Str, marker: Str) -> List<Str> {
  output.lines().filter_map(line => line.cut_text(marker).1)
}

fn openings(output: Str) -> List<Str> {
  after_each(output, "SHA-256 of \"").map(rest => rest.trim_suffix("\"."))
}

// The computer has nothing to think about: it throws whenever it can.
const pelting = """
  rounds 2
  warmth 3
  stamina 1
  snowballs 1
  starting_snowballs 1
  action throw
    costs 1 snowball
    costs 1 stamina
    hits for 1
    hits rest for 2
  action rest
    gains 1 stamina
  """

test "a whole duel, with some mistakes in typing" with scenarios {
  with_table(pelting, () => {
    played = run_command("play t", input: "\nhug\n T \nthrow\nrest\n")
    expect played.exit_code == 0
    [first, second] = openings(played.stdout) else panic("there are two rounds")
    hint = "Type an action's name, or enough of its start to tell it apart."
    expected = """
      Leave the computer with no warmth, or be the warmer after 2 rounds.
      You can hold 1 stamina and 1 snowball. To leave, press Ctrl-D.

      action  costs                  gains      hits
      throw   1 stamina, 1 snowball  -          throw for 1, rest for 2
      rest    -                      1 stamina  -

      Round 1 of 2
        You       3 warmth, 1 stamina, 1 snowball
        Computer  3 warmth, 1 stamina, 1 snowball
      Sealed: {codec.hex(sha256.sha256(first))}
      Your move (throw, rest)? {hint}
      Your move (throw, rest)? {hint}
      Your move (throw, rest)? You: throw. Computer: throw. Splat, splat! You lose 1 warmth, and the computer loses 1.
        Its mix was throw 256/256.
        The seal is the SHA-256 of "{first}".

      Round 2 of 2
        You       2 warmth, 0 stamina, 0 snowballs
        Computer  2 warmth, 0 stamina, 0 snowballs
      Sealed: {codec.hex(sha256.sha256(second))}
      Your move (rest)? You can't afford to throw.
      Your move (rest)? You: rest. Computer: rest. Nobody is hit.
        Its mix was rest 256/256.
        The seal is the SHA-256 of "{second}".

        You       2 warmth, 1 stamina, 0 snowballs
        Computer  2 warmth, 1 stamina, 0 snowballs
      It's a draw.

      """
    expect played.stdout == expected
  })
}

test "the computer plays from its own side of the position" with scenarios {
  with_table(pelting.replace("warmth 3", "warmth 9").replace("  hits rest for 2\n", ""), () => {
    // In round 2 only the user has a snowball, so the user's mix would be a throw.
    output = run_command("play t", input: "rest\nthrow\n").stdout
    expect after_each(output, "Its mix was ") == ["throw 256/256.", "rest 256/256."]
  })
}

test "the seal is out before anything is typed, and it opens to the action that's played"
    with scenarios {
  with_table(samples.rock_paper_scissors, () => {
    var seals = Set<Text>()
    for _ in 0..30 {
      game = start_command("play t")
      expect becomes_true(1s, () => game.stdout().ends_with("? "))
      [seal] = after_each(game.stdout(), "Sealed: ").map(rest => "{rest}") else panic("there's one")
      expect not game.stdout().contains("SHA-256")

      game.type_text("rock\n")
      expect game.wait_for_exit(1s) == 0
      output = game.stdout()
      [opening] = openings(output) else panic("there's one round")
      expect codec.hex(sha256.sha256(opening)) == seal
      action = opening.cut(' ').0
      expect output.contains("You: rock. Computer: {action}.")
      expect output.ends_with(match action {
        "rock" => "It's a draw.\n"
        "paper" => "The computer wins.\n"
        else => "You win!\n"
      })

      seals.add(seal)
    }

    expect seals.size == 30
  })
}

// Each salt as a row of bits.
fn salts_of_a_long_duel() -> List<List<Bool>> {
  output = run_command("play t", input: "rest\n".repeat(200)).stdout
  openings(output).map(opening => {
    salt = codec.from_hex(opening.trim_prefix("rest ")) else panic("the salt is in hex")
    List.filled_by(8 * salt.size, bit => (salt[bit / 8] >> (bit % 8)) & 1 == 1)
  })
}

// How many of the bits vary independently, by Gaussian elimination.
fn independent_bits(take rows: List<List<Bool>>) -> Int {
  var count = 0
  while rows.pop() is some(pivot) {
    column = pivot.find(true) else continue
    count += 1
    for edit row in rows {
      if not row[column] { continue }
      for at, edit bit in row { bit = bit != pivot[at] }
    }
  }

  count
}

// A salt that's short, padded or repeated could be guessed, and with it the sealed action.
test "a seal hides its action behind 128 random bits" with scenarios {
  with_table("rounds 200\nwarmth 1\nstamina 0\nsnowballs 0\naction rest", () => {
    expect independent_bits(salts_of_a_long_duel()) >= 128
  })
}

test "a damaged table is refused before anything is played" with scenarios {
  with_tool(() => {
    write_file("t", "DUELMIX1 and then damage")
    expect run_command("play t", input: "wait\n") == refused("the table is damaged")
  })
}

test "the end of the input ends the duel" with scenarios {
  with_table(pelting, () => {
    played = run_command("play t", input: "rest\n")
    expect played.exit_code == 0 and played.stdout.ends_with("? \nYou left the duel.\n")
    expect played.stdout.contains("Splat! You lose 2 warmth.")
  })
}

fn model_standings(at: Position) -> Text { "  You       {at.me}\n  Computer  {at.rival}\n" }

fn model_hits(from: Position, to: Position) -> Text {
  match (from.me.warmth - to.me.warmth, from.rival.warmth - to.rival.warmth) {
    (0, 0) => "Nobody is hit."
    (yours, 0) => "Splat! You lose {yours} warmth."
    (0, its) => "Splat! The computer loses {its} warmth."
    (yours, its) => "Splat, splat! You lose {yours} warmth, and the computer loses {its}."
  }
}

// Makes random legal moves. Each time that the program waits, it has printed just what the model
// has, so nothing but the seal can tell of the computer's choice.
fn expect_play_as_in_model(
  rules: Duel,
  fighter: FighterId,
  weights: Map<Position, List<Int>>,
  edit rng: random.Rng,
) {
  game = start_command(if fighter == 0 { "play t" } else { "play t --as imp" })
  var at = rules.start(fighter), screen = wording.rules(rules, fighter)
  expect becomes_true(1s, () => game.stdout().ends_with("? "))
  while model.final_score(rules, at) is none {
    waiting = game.stdout()
    legal = model.legal(rules, at.me)
    yours = legal[rng.below(legal.size)]
    game.type_text("{rules.actions[yours].name}\n")
    expect becomes_true(1s, () => openings(game.stdout()).size == at.round)

    opening = "{openings(game.stdout())[at.round - 1]}"
    screen.add("\nRound {at.round} of {rules.rounds}\n{model_standings(at)}")
    screen.add("Sealed: {codec.hex(sha256.sha256(opening))}\n")
    screen.add("Your move ({legal.map(id => rules.actions[id].name).join(", ")})? ")
    expect waiting == screen

    its = rules.actions.find_where(action => action.name == opening.cut(' ').0)
      else panic("an opening names an action")
    its_mix = weights[Position { round: at.round, me: at.rival, rival: at.me }]
    picked = model.legal(rules, at.rival).filter(id => its_mix[id] > 0)
    expect picked.has(its)

    next = model.next(rules, at, yours, its)
    odds = picked.map(id => "{rules.actions[id].name} {its_mix[id]}/256").join(", ")
    screen.add("You: {rules.actions[yours].name}. Computer: {rules.actions[its].name}. ")
    screen.add("{model_hits(at, next)}\n  Its mix was {odds}.\n")
    screen.add("  The seal is the SHA-256 of \"{opening}\".\n")
    at = next
  }

  ending = match (at.me.warmth - at.rival.warmth).sign() {
    1 => "You win!"
    0 => "It's a draw."
    else => "The computer wins."
  }

  expect game.wait_for_exit(1s) == 0
  expect game.stdout() == "{screen}\n{model_standings(at)}{ending}\n"
}

test "any duel is played and shown as the model has it" (seed: Int) with scenarios {
  (text, fighter) = each(
    (samples.random_duel(seed), 0),
    (samples.random_match(seed), 0),
    (samples.random_match(seed), 1),
  )
  with_table(text, () => {
    saved = saved_table()
    weights = samples.stored_weights(Table.read(saved))
    var rng = random.new(seed)
    for _ in 0..3 {
      expect_play_as_in_model(description.parse(text), fighter, weights, edit rng)
    }
  })
}

test "the rules give each capacity under its own name" {
  rules = description.parse(pelting.replace("\nstamina 1", "\nstamina 5"))
  expect wording.rules(rules, 0).contains("You can hold 5 stamina and 1 snowball.")
}

test "the opening says who is who, and what each can hold and lacks" with scenarios {
  giant = "giant, who can hold 2 stamina and 1 snowball, and lacks duck."
  imp = "imp, who can hold 2 stamina and 2 snowballs."
  (command, you, computer) = each(("play t", giant, imp), ("play t --as imp", imp, giant))
  with_table(samples.giant_and_imp, () => {
    expected = """
      Leave the computer with no warmth, or be the warmer after 3 rounds.
      You are {you}
      The computer is {computer}
      To leave, press Ctrl-D.

      action
      """
    expect run_command(command).stdout.starts_with(expected)
  })
}

test "an action that I lack is asked for again, under the same seal" with scenarios {
  with_table(samples.giant_and_imp, () => {
    output = run_command("play t", input: "duck\nd\nrest\n").stdout
    [opening] = openings(output) else panic("one round was played")
    prompt = "Your move (throw, lob, pack, rest)?"
    expected = """
      Sealed: {codec.hex(sha256.sha256(opening))}
      {prompt} giant can't duck.
      {prompt} Type an action's name, or enough of its start to tell it apart.
      {prompt} You: rest.
      """
    expect output.contains(expected)
  })
}

// These tests play against the real main, on a simulated machine.
import codec
import sha256
import server/scenarios { becomes_true, run_command, start_command }
import ./main
import ./samples

fn with_table(description: Str, scene: fn()) {
  scenarios.run(main.main, autostart: false, files: [("duel", description)], () => {
    expect run_command("solve duel -o t").exit_code == 0
    scene()
  })
}

// The rest of each line that has this text in it.
fn after_each(output: Str, marker: Str) -> List<Str> {
  output.lines().filter_map(line => line.cut_text(marker).1)
}

fn openings(output: Str) -> List<Str> {
  after_each(output, "SHA-256 of \"").map(rest => rest.trim_suffix("\"."))
}

// The computer has nothing to think about: it throws whenever it can.
const pelting = """
  rounds 2
  warmth 3
  stamina 1
  snowballs 1
  starting_snowballs 1
  action throw
    costs 1 snowball
    costs 1 stamina
    hits for 1
    hits rest for 2
  action rest
    gains 1 stamina
  """

test "a whole duel, with some mistakes in typing" with scenarios {
  with_table(pelting, () => {
    played = run_command("play t", input: "\nhug\n T \nthrow\nrest\n")
    expect played.exit_code == 0
    [first, second] = openings(played.stdout) else panic("there are two rounds")
    hint = "Type an action's name, or enough of its start to tell it apart."
    expected = """
      Leave the computer with no warmth, or be the warmer after 2 rounds.
      You can hold 1 stamina and 1 snowball. To leave, press Ctrl-D.

      action  costs                  gains      hits
      throw   1 stamina, 1 snowball  -          throw for 1, rest for 2
      rest    -                      1 stamina  -

      Round 1 of 2
        You       3 warmth, 1 stamina, 1 snowball
        Computer  3 warmth, 1 stamina, 1 snowball
      Sealed: {codec.hex(sha256.sha256(first))}
      Your move (throw, rest)? {hint}
      Your move (throw, rest)? {hint}
      Your move (throw, rest)? You: throw. Computer: throw. Splat, splat! You lose 1 warmth, and the computer loses 1.
        Its mix was throw 256/256.
        The seal is the SHA-256 of "{first}".

      Round 2 of 2
        You       2 warmth, 0 stamina, 0 snowballs
        Computer  2 warmth, 0 stamina, 0 snowballs
      Sealed: {codec.hex(sha256.sha256(second))}
      Your move (rest)? You can't afford to throw.
      Your move (rest)? You: rest. Computer: rest. Nobody is hit.
        Its mix was rest 256/256.
        The seal is the SHA-256 of "{second}".

        You       2 warmth, 1 stamina, 0 snowballs
        Computer  2 warmth, 1 stamina, 0 snowballs
      It's a draw.

      """
    expect played.stdout == expected
  })
}

test "the computer plays from its own side of the position" with scenarios {
  with_table(pelting.replace("warmth 3", "warmth 9").replace("  hits rest for 2\n", ""), () => {
    // In round 2 only the user has a snowball, so the user's mix would be a throw.
    output = run_command("play t", input: "rest\nthrow\n").stdout
    expect after_each(output, "Its mix was ") == ["throw 256/256.", "rest 256/256."]
  })
}

test "the seal is out before anything is typed, and it opens to the action that's played"
    with scenarios {
  with_table(samples.rock_paper_scissors, () => {
    var seals = Set<Text>()
    for _ in 0..30 {
      game = start_command("play t")
      expect becomes_true(1s, () => game.stdout().ends_with("? "))
      [seal] = after_each(game.stdout(), "Sealed: ").map(rest => "{rest}") else panic("there's one")
      expect not game.stdout().contains("SHA-256")

      game.type_text("rock\n")
      expect game.wait_for_exit(1s) == 0
      output = game.stdout()
      [opening] = openings(output) else panic("there's one round")
      expect codec.hex(sha256.sha256(opening)) == seal
      action = opening.cut(' ').0
      expect output.contains("You: rock. Computer: {action}.")
      expect output.ends_with(match action {
        "rock" => "It's a draw.\n"
        "paper" => "The computer wins.\n"
        else => "You win!\n"
      })

      seals.add(seal)
    }

    expect seals.size == 30
  })
}

// Each salt as a row of bits.
fn salts_of_a_long_duel() -> List<List<Bool>> {
  output = run_command("play t", input: "rest\n".repeat(200)).stdout
  openings(output).map(opening => {
    salt = codec.from_hex(opening.trim_prefix("rest ")) else panic("the salt is in hex")
    List.filled_by(8 * salt.size, bit => (salt[bit / 8] >> (bit % 8)) & 1 == 1)
  })
}

// How many of the bits vary independently, by Gaussian elimination.
fn independent_bits(take rows: List<List<Bool>>) -> Int {
  var count = 0
  while rows.pop() is some(pivot) {
    column = pivot.find(true) else continue
    count += 1
    for edit row in rows {
      if not row[column] { continue }
      for at, edit bit in row { bit = bit != pivot[at] }
    }
  }

  count
}

// A salt that's short, padded or repeated could be guessed, and with it the sealed action.
test "a seal hides its action behind 128 random bits" with scenarios {
  with_table("rounds 200\nwarmth 1\nstamina 0\nsnowballs 0\naction rest", () => {
    expect independent_bits(salts_of_a_long_duel()) >= 128
  })
}

test "the end of the input ends the duel" with scenarios {
  with_table(pelting, () => {
    played = run_command("play t", input: "rest\n")
    expect played.exit_code == 0 and played.stdout.ends_with("? \nYou left the duel.\n")
    expect played.stdout.contains("Splat! You lose 2 warmth.")
  })
}

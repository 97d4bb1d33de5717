// What the report says of useless actions.
import server/scenarios { CommandResult }
import ./description
import ./samples
import ./tool { run_solve, with_tool }

fn useless_line(text: Str) -> Text {
  lines = run_solve(text).stdout
  lines.lines().first_where(line => line.starts_with("Useless")) else "none"
}

test "the report names useless actions" with scenarios {
  with_tool(() => {
    base = samples.guessing.replace("rounds 2", "rounds 4")
    expect useless_line(base) == "Useless actions: none"

    // A worse throw, which comes first and so is picked when it makes no difference.
    worse = "action fling\ncosts 1 snowball\ncosts 1 stamina\nhits for 1\nhits duck for 0\n"
    expect useless_line("{worse}{base}") == "Useless actions: fling"

    // It would win at once, but there's no time to pack for it.
    roomy = base.replace("\nsnowballs 1", "\nsnowballs 5")
    expect useless_line("{roomy}\naction bury\ncosts 5 snowballs\nhits for 1")
      == "Useless actions: bury"
    expect useless_line("{base}\naction scoop\ngains 1 snowball") == "Useless actions: pack, scoop"
  })
}

// The argument is the middle of the report, from the first action to the advice.
fn report_with(positions: Int, reachable: Int, middle: Str) -> CommandResult {
  stdout = """
    Solved {positions} positions, and stored each mix in 2 bytes.
    Of those, {reachable} can come up in a duel, and the rest of this is about them.

    action  legal in  picked in
    {middle}

    What a perfect opponent gains from the rounding, if a win is 1 and a loss is -1:
      0.000000 from the start
      0.000000 at most

    """
  CommandResult { stdout }
}

test "the report says to keep the only free action, if it's useless" with scenarios {
  with_tool(() => {
    expected = """
      shove          5          5
      wait           5          0

      Useless actions: wait
        A perfect player does as well without it.
        Keep wait, though: it's the only action that costs nothing.
      """
    expect run_solve(samples.shoving) == report_with(72, 5, expected)
  })
}

test "the report says to keep the only free action, if it's one of several useless ones"
    with scenarios {
  with_tool(() => {
    hurling = """
      rounds 1
      warmth 1
      stamina 1
      snowballs 1
      starting_snowballs 1
      action throw
        costs 1 snowballs
        hits for 1
      action rest
        gains 1 stamina
      action hurl
        costs 1 stamina
        costs 1 snowballs
        hits for 1
      """
    expected = """
      throw          1          1
      rest           1          0
      hurl           1          0

      Useless actions: throw, rest, hurl
        A perfect player does as well without any one of them. Drop one, and solve again.
        Keep rest, though: it's the only action that costs nothing.
      """
    expect run_solve(hurling) == report_with(16, 1, expected)
  })
}

test "no action has to be kept if two are free, and a cost of 0 is no cost" with scenarios {
  with_tool(() => {
    expected = """
      shove          5          5
      wait           5          0
      idle           5          0

      Useless actions: wait, idle
        A perfect player does as well without any one of them. Drop one, and solve again.
      """
    expect run_solve("{samples.shoving}\naction idle\n  costs 0 stamina\n")
      == report_with(72, 5, expected)
  })
}

test "the report doesn't say to keep a free action that's needed" with scenarios {
  with_tool(() => {
    expected = """
      shove          4          4
      taunt          4          0
      rest          10          6

      Useless actions: taunt
        A perfect player does as well without it.
      """
    expect run_solve(samples.taunting) == report_with(32, 10, expected)
  })
}

test "a lone useless action that's named none is in quotes" with scenarios {
  written = """
    rounds 1
    warmth 1
    stamina 1
    snowballs 0
    action shove
      costs 1 stamina
      hits for 1
    action none
    """
  expected = """
    shove          1          1
    none           1          0

    Useless actions: "none"
      A perfect player does as well without it.
      Keep none, though: it's the only action that costs nothing.
    """
  with_tool(() => {
    expect run_solve(written) == report_with(4, 1, expected)
    expect useless_line("{written}\naction wait") == "Useless actions: none, wait"
  })
}

// The description as it would be if the action, and the hits that name it, had never been written.
fn without_action(written: Str, name: Str) -> Text {
  var kept = List<Str>(), is_inside = false
  for line in written.lines() {
    if line.starts_with("action ") { is_inside = line == "action {name}" }
    if not is_inside and not line.starts_with("hits {name} for") { kept.push(line) }
  }

  kept.join("\n")
}

test "dropping a useless action gets the duel refused just when the report says to keep it" (
  seed: Int,
) with scenarios {
  written = samples.random_duel(seed)
  with_tool(() => {
    report = run_solve(written).stdout
    listed = report.lines().filter_map(line => line.strip_prefix("Useless actions: "))[0]
    var expected = List<Text>()
    for name in listed.split_text(", ") {
      _ = description.parse(without_action(written, name)) catch mistake {
        expect mistake.message.starts_with("some action has to cost nothing")
        expected.push("  Keep {name}, though: it's the only action that costs nothing.")
      }
    }

    expect report.lines().filter(line => line.contains("Keep")).join("\n") == expected.join("\n")
  })
}

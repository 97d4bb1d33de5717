// What the report says of useless actions.
import server/scenarios
import ./description
import ./numbering { Numbering }
import ./report
import ./report_text {
  Opening, drop_it, drop_one, keep, read_useless, report_of, section, section_for,
}
import ./samples
import ./solver
import ./tool { run_solve, with_tool }

fn useless_in(written: Str) -> List<Text> {
  read_useless(run_solve(written).stdout).map(name => "{name}")
}

test "the report names useless actions" with scenarios {
  with_tool(() => {
    base = samples.guessing.replace("rounds 2", "rounds 4")
    expect useless_in(base).is_empty()

    // A worse throw, which comes first and so is picked when it makes no difference.
    worse = "action fling\ncosts 1 snowball\ncosts 1 stamina\nhits for 1\nhits duck for 0\n"
    expect useless_in("{worse}{base}") == ["fling"]

    // It would win at once, but there's no time to pack for it.
    roomy = base.replace("\nsnowballs 1", "\nsnowballs 5")
    expect useless_in("{roomy}\naction bury\ncosts 5 snowballs\nhits for 1") == ["bury"]
    expect useless_in("{base}\naction scoop\ngains 1 snowball") == ["pack", "scoop"]
  })
}

test "the report says to keep the only free action, if it's useless" with scenarios {
  with_tool(() => {
    actions = """
      shove          5          5
      wait           5          0

      Useless actions: wait
        {drop_it}
        {keep("wait")}
      """
    expect run_solve(samples.shoving)
      == report_of(Opening { positions: 72, reachable: 5 }, [section(actions)])
  })
}

test "the report says to keep the only free action, if it's one of several useless ones"
    with scenarios {
  with_tool(() => {
    hurling = """
      rounds 1
      warmth 1
      stamina 1
      snowballs 1
      starting_snowballs 1
      action throw
        costs 1 snowballs
        hits for 1
      action rest
        gains 1 stamina
      action hurl
        costs 1 stamina
        costs 1 snowballs
        hits for 1
      """
    actions = """
      throw          1          1
      rest           1          0
      hurl           1          0

      Useless actions: throw, rest, hurl
        {drop_one}
        {keep("rest")}
      """
    expect run_solve(hurling)
      == report_of(Opening { positions: 16, reachable: 1 }, [section(actions)])
  })
}

test "no action has to be kept if two are free, and a cost of 0 is no cost" with scenarios {
  with_tool(() => {
    actions = """
      shove          5          5
      wait           5          0
      idle           5          0

      Useless actions: wait, idle
        {drop_one}
      """
    expect run_solve("{samples.shoving}\naction idle\n  costs 0 stamina\n")
      == report_of(Opening { positions: 72, reachable: 5 }, [section(actions)])
  })
}

test "the report doesn't say to keep a free action that's needed" with scenarios {
  with_tool(() => {
    actions = """
      shove          4          4
      taunt          4          0
      rest          10          6

      Useless actions: taunt
        {drop_it}
      """
    expect run_solve(samples.taunting)
      == report_of(Opening { positions: 32, reachable: 10 }, [section(actions)])
  })
}

test "a lone useless action that's named none is in quotes" with scenarios {
  written = """
    rounds 1
    warmth 1
    stamina 1
    snowballs 0
    action shove
      costs 1 stamina
      hits for 1
    action none
    """
  actions = """
    shove          1          1
    none           1          0

    Useless actions: "none"
      {drop_it}
      {keep("none")}
    """
  with_tool(() => {
    expect run_solve(written)
      == report_of(Opening { positions: 4, reachable: 1 }, [section(actions)])
    expect useless_in("{written}\naction wait") == ["none", "wait"]
  })
}

test "an action named none is in quotes only for the fighter to whom it's useless" with scenarios {
  written = """
    rounds 1
    warmth 1
    stamina 1
    snowballs 0
    fighter giant
    fighter imp
      stamina 0
    action shove
      costs 1 stamina
      hits for 1
    action none
    """
  giant = """
    shove          1          1
    none           1          0

    Useless actions: "none"
      {drop_it}
      {keep("none")}
    """
  imp = """
    shove          0          0
    none           1          1

    Useless actions: shove
      {drop_it}
    """
  opening = Opening { positions: 4, reachable: 2, standing: "giant is ahead by 1.000000" }
  with_tool(() => {
    expect run_solve(written)
      == report_of(opening, [section(giant, fighter: "giant"), section(imp, fighter: "imp")])
  })
}

// The description as it would be if the action, and the hits that name it, had never been written.
fn without_action(written: Str, name: Str) -> Text {
  var kept = List<Str>(), is_inside = false
  for line in written.lines() {
    if line.starts_with("action ") { is_inside = line == "action {name}" }
    if not is_inside and not line.starts_with("hits {name} for") { kept.push(line) }
  }

  kept.join("\n")
}

// The report has to say to keep just those useless actions without which the duel is refused.
// `about` is how a mistake names the fighter.
fn expect_true_advice(printed: Str, about: Str, dropping: fn(Str) -> Text) {
  var expected = List<Text>()
  for name in read_useless(printed) {
    _ = description.parse(dropping(name)) catch mistake {
      expect mistake.message.starts_with("{about}some action has to cost nothing")
      expected.push("  {keep(name)}")
    }
  }

  expect printed.lines().filter(line => line.contains("Keep")).join("\n") == expected.join("\n")
}

test "dropping a useless action gets the duel refused just when the report says to keep it" (
  seed: Int,
) with scenarios {
  written = samples.random_duel(seed)
  with_tool(() => {
    expect_true_advice(run_solve(written).stdout, "", name => without_action(written, name))
  })
}

test "a fighter can lack any one of its useless actions, unless it's told to keep it" (seed: Int) {
  written = samples.random_match(seed)
  rules = description.parse(written)
  numbers = Numbering(rules)
  printed = report.text(rules, numbers, solver.solve(rules, numbers))
  (fighter, name) = each((0, "giant"), (1, "imp"))
  heading = "fighter {name}\n"
  expect_true_advice(section_for(printed, rules, fighter), "for {name}, ", action => {
    written.replace(heading, "{heading}lacks {action}\n")
  })
}

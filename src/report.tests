import server/scenarios
import ./description
import ./duel { Player, Position }
import ./findings { Weakest }
import ./mix_table { Table }
import ./model
import ./payoffs { Worth }
import ./report_text { read_useless, section_for }
import ./samples
import ./tool { run_solve, saved_table, with_tool }

test "a gain that's only noise isn't traced to a position" {
  player = Player { warmth: 1, stamina: 0, snowballs: 0 }
  weakest = Weakest { gain: 1e-15, position: Position { round: 1, me: player, rival: player } }
  start = Worth { value: 0.0, secured: 1e-15 }
  summary = Summary { start, findings: Findings { weakest } }
  expect rounding(summary).ends_with("  0.000000 from the start\n  0.000000 at most\n")
}

test "a position is named as soon as its gain prints as more than zero" {
  (gain, line) = each((0.49e-6, "0.000000 at most\n"), (0.51e-6, "0.000001 at most, from round 1"))
  player = Player { warmth: 1, stamina: 0, snowballs: 0 }
  weakest = Weakest { gain, position: Position { round: 1, me: player, rival: player } }
  start = Worth { value: 0.0, secured: 0.0 }
  expect rounding(Summary { start, findings: Findings { weakest } }).contains(line)
}

test "each gain and each player is printed under its own label" {
  position = Position {
    round: 7,
    me: Player { warmth: 1, stamina: 2, snowballs: 3 },
    rival: Player { warmth: 4, stamina: 5, snowballs: 6 },
  }

  findings = Findings { weakest: Weakest { gain: 0.75, position } }
  summary = Summary { start: Worth { value: 0.5, secured: 0.375 }, findings }
  expected = """
    What a perfect opponent gains from the rounding, if a win is 1 and a loss is -1:
      0.125000 from the start
      0.750000 at most, from round 7, where
        the table's player has 1 warmth, 2 stamina, 3 snowballs
        the opponent has 4 warmth, 5 stamina, 6 snowballs

    """
  expect rounding(summary) == expected
}

// What a reader takes from the end of a report.
data Reading { from_start: F64, at_most: F64, weakest: Position? }

fn numbers_beside(report: Str, label: Str) -> List<Str> {
  lines = report.lines().filter(line => line.contains(label))
  words = lines.flat_map(line => line.words().map(word => word.trim_suffix(",")))
  words.filter(word => word.to_float() is not none)
}

fn read_weakest(report: Str, rules: Duel, fighter: FighterId) -> Position? {
  [_, round] = numbers_beside(report, "at most") else return none
  Position {
    round: try round.to_int(),
    me: try Player.parse(numbers_beside(report, "the table's player has").join(","), fighter),
    rival: try Player.parse(
      numbers_beside(report, "the opponent has").join(","),
      rules.rival_of(fighter),
    ),
  }
}

fn read_report(whole: Str, rules: Duel, fighter: FighterId) -> Reading? {
  report = section_for(whole, rules, fighter)
  Reading {
    from_start: try numbers_beside(report, "from the start")[0].to_float(),
    at_most: try numbers_beside(report, "at most")[0].to_float(),
    weakest: read_weakest(report, rules, fighter),
  }
}

// The report has six decimal places.
fn prints_as(gain: F64, printed: F64) -> Bool { (gain - printed).abs() < 0.51e-6 }

// Runs the real command, and checks what it prints against what the model gains from the file that
// it saved. It then passes both to `check_more`.
fn expect_true_report(written: Str, options: Str, check_more: fn(Reading, Map<Position, F64>)) {
  with_tool(() => {
    report = run_solve(written, options).stdout
    saved = saved_table()
    rules = description.parse(written)
    gains = model.gains(rules, samples.stored_weights(Table.read(saved)))

    for fighter in 0..rules.fighters.size {
      said = read_report(report, rules, fighter) else panic("it has both gains")
      own_gains =
        gains.filter_map((at, gain) => if at.me.fighter == fighter { some(gain) } else { none })
      expect prints_as(gains[rules.start(fighter)], said.from_start)
      expect prints_as(own_gains.max() else panic("there's a start"), said.at_most)
      expect (said.weakest is none) == (said.at_most == 0.0)
      expect prints_as(gains[said.weakest else rules.start(fighter)], said.at_most)
      check_more(said, gains)
    }
  })
}

test "the printed gains are what a perfect opponent gets from the saved table" (seed: Int)
    with scenarios {
  expect_true_report(each(samples.random_duel(seed), samples.random_match(seed)), "", (_, _) => {})
}

test "the printed gains are true of a table whose small weights were left out" (
  seed: Int,
  least: LeastWeight,
) with scenarios {
  written = each(samples.random_duel(seed), samples.random_match(seed))
  expect_true_report(written, "--least {least}", (_, _) => {})
}

test "the printed gains are true where the greatest comes late, and against one side only"
    with scenarios {
  expect_true_report(samples.long_guessing(), "", (said, gains) => {
    weakest = said.weakest else panic("there's a gain")
    expect 0.0 < said.from_start < said.at_most
    expect not prints_as(gains[weakest.mirrored()], said.at_most)
  })
}

const backyard: [u8] = embed "../duels/backyard.duel"

test "the printed gains are true of the backyard duel, which is far larger than a generated one"
    with scenarios {
  set_time_limit(120s)
  expect_true_report(backyard.utf8_lossy(), "", (said, _) => {
    weakest = Position {
      round: 7,
      me: Player { warmth: 1, stamina: 5, snowballs: 3 },
      rival: Player { warmth: 2, stamina: 6, snowballs: 2 },
    }

    expect said == Reading { from_start: 0.007042, at_most: 0.008878, weakest }
  })
}

test "a duel is even just when the lead would print as zero" {
  (lead, ending) = each(
    (0.49e-6, "the duel is even"),
    (-0.49e-6, "the duel is even"),
    (0.51e-6, "giant is ahead by 0.000001"),
    (-0.51e-6, "imp is ahead by 0.000001"),
  )
  expect standing(description.parse(samples.giant_and_imp), lead)
    == "With perfect play, {ending}.\n"
}

test "a reader can tell just which actions are useless, whatever they're called" (seed: Int) {
  var rules = description.parse(each(samples.random_duel(seed), samples.random_match(seed)))
  rules.actions[each(0..rules.actions.size)].name = "none"
  fighter = each(0..rules.fighters.size)
  for needed in 0..1 << rules.actions.size {
    var expected = List<Str>()
    for id, action in rules.actions {
      if rules.has_action(fighter, id) and (needed >> id) % 2 == 0 { expected.push(action.name) }
    }

    printed = useless(rules, fighter, Findings { needed: u8(needed) })
    expect read_useless(printed) == expected
  }
}

import ./description
import ./duel { FighterId, Player, Position }
import ./fractions { Perfect }
import ./mix_table { Table }
import ./model
import ./samples

// Solves a duel, and reads every mix back from its file.
fn solve_and_read(text: Str, least: LeastWeight = 1) -> (Solved, Map<Position, List<Int>>) {
  rules = description.parse(text)
  numbers = Numbering(rules)
  solved = solve(rules, numbers, least)
  file = mix_table.file_of(text, solved.mixes)
  (solved, samples.stored_weights(Table.read(file)))
}

test "a guessing game that was solved by hand" {
  // With one duck left against one snowball and two rounds to go, it's matching pennies: the
  // thrower wins unless the duck comes in the same round as the throw.
  (_, weights) = solve_and_read(samples.guessing.replace("  gains 1 snowball", ""))
  thrower = Player { warmth: 1, stamina: 0, snowballs: 1 }
  ducker = Player { warmth: 1, stamina: 1, snowballs: 0 }
  position = Position { round: 1, me: thrower, rival: ducker }
  expect weights[position][..3] == [128, 0, 128]
  expect weights[position.mirrored()][..3] == [0, 128, 128]
}

test "every stored mix is legal, adds up to 256 and is as good as rounding allows" (seed: Int) {
  text = each(samples.random_duel(seed), samples.random_match(seed))
  rules = description.parse(text)
  (_, weights) = solve_and_read(text)
  var values = Map<Position, F64>()
  for position, stored in weights {
    legal = model.legal(rules, position.me)
    expect stored.sum() == 256 and legal.sum(id => stored[id]) == 256

    // Each weight is off by less than one, and no two payoffs are more than 2 apart.
    slack = F64(legal.size) / 256.0 + 1e-7
    value = model.value(rules, position, edit values)
    payoffs = model.payoffs(rules, position, edit values)
    for j in 0..payoffs[0].size {
      var payoff = 0.0
      for i, id in legal { payoff += F64(stored[id]) / 256.0 * payoffs[i][j] }
      expect payoff >= value - slack
    }
  }
}

test "where only one mix is perfect, it's rounded just as it is in exact fractions" {
  seed = each(0..128)
  least = seed + 1
  text = samples.random_circle(seed) + each("", "fighter giant\nwarmth 4\nfighter imp")
  rules = description.parse(text)
  (_, plain) = solve_and_read(text)
  (_, trimmed) = solve_and_read(text, least)
  var known = Map<Position, Perfect>()
  for position, stored in plain {
    chances = fractions.solve(rules, position, edit known).chances else continue
    expected = fractions.rounded(chances)
    expect stored[..chances.size] == expected
    expect trimmed[position][..chances.size] == model.trimmed(expected, least)
  }
}

// A player who's far ahead has only billionths at stake, which magnifies any noise.
test "thirds are rounded the same way, however nearly the duel is decided" {
  text =
    samples.rock_paper_scissors.replace("rounds 1", "rounds 40").replace("warmth 1", "warmth 24")
  (_, weights) = solve_and_read(text)
  for _, stored in weights {
    expect stored[..3] == [86, 85, 85] or stored[..3] == [256, 0, 0]
  }
}

// Returns the first fighter's gain from the start.
fn expect_gains_as_in_model(text: Str, least: LeastWeight = 1) -> F64 {
  rules = description.parse(text)
  (solved, weights) = solve_and_read(text, least)
  gains = model.gains(rules, weights)
  for fighter in 0..rules.fighters.size {
    Summary { start, findings } = solved.summaries[fighter]
    expect (start.gain() - gains[rules.start(fighter)]).abs() < 1e-8
    greatest = findings.greatest_gain()
    expect gains.all((at, gain) => at.me.fighter != fighter or gain < greatest + 1e-8)
    weakest = findings.weakest?.position else rules.start(fighter)
    expect weakest.me.fighter == fighter and (greatest - gains[weakest]).abs() < 1e-8
  }

  solved.summaries[0].start.gain()
}

test "a perfect rival gains just what the solver says" (seed: Int) {
  _ = expect_gains_as_in_model(each(samples.random_duel(seed), samples.random_match(seed)))
}

test "the gains are right in a duel that's long enough for the rounding to add up" {
  expect expect_gains_as_in_model(samples.long_guessing()) > 0.0001
}

test "the gains are right between fighters whose rounds take several runs each" {
  fighters = "\nfighter giant\nstamina 4\nsnowballs 2\nfighter imp\nsnowballs 2"
  expect Division(Numbering(description.parse(samples.long_guessing() + fighters))).run_count() == 3
  expect expect_gains_as_in_model(samples.long_guessing() + fighters) > 0.0001
}

test "the gains are right against mixes that have lost their small weights" (
  seed: Int,
  least: LeastWeight,
) {
  text = each(samples.random_duel(seed), samples.random_match(seed), samples.long_guessing())
  _ = expect_gains_as_in_model(text, least)
}

test "a least weight trims every mix, even where it can't come up" (seed: Int, least: LeastWeight) {
  text = each(samples.random_duel(seed), samples.random_match(seed), samples.giant_and_imp)
  (_, plain) = solve_and_read(text)
  (_, trimmed) = solve_and_read(text, least)
  for position, stored in trimmed {
    expect stored == model.trimmed(plain[position], least)
    for action, weight in stored {
      expect weight == 0 or (weight >= least and plain[position][action] > 0)
    }
  }
}

test "a least weight changes what's picked, but no value and no useless action" (
  seed: Int,
  least: LeastWeight,
) {
  text = each(samples.random_duel(seed), samples.random_match(seed), samples.giant_and_imp)
  rules = description.parse(text)
  plain = solve(rules, Numbering(rules))
  (trimmed, weights) = solve_and_read(text, least)
  reachable = model.reachable(rules)
  for fighter, summary in trimmed.summaries {
    expect summary.start.value == plain.summaries[fighter].start.value
    expect summary.findings.needed == plain.summaries[fighter].findings.needed
    for action, picked in summary.findings.picked {
      expect picked == reachable.count(at => at.me.fighter == fighter and weights[at][action] > 0)
    }
  }
}

test "the lead is what the start is worth to the first fighter" (seed: Int) {
  rules = description.parse(samples.random_match(seed))
  var values = Map<Position, F64>()
  value = model.value(rules, rules.start(0), edit values)
  expect (solve(rules, Numbering(rules)).lead() - value).abs() < 1e-8
}

fn seen_from(fighter: FighterId, rival: FighterId, at: Position) -> Position {
  Position {
    round: at.round,
    me: Player { ..at.me, fighter },
    rival: Player { ..at.rival, fighter: rival },
  }
}

// All that the solver makes of one fighter, with nothing left in it that says which fighter that
// is.
fn answers_for(
  fighter: FighterId,
  solved: (Solved, Map<Position, List<Int>>),
) -> (Summary, Map<Position, List<Int>>) {
  var summary = solved.0.summaries[fighter], weights = Map<Position, List<Int>>()
  if edit summary.findings.weakest is some(weakest) {
    weakest.position = seen_from(0, 0, weakest.position)
  }

  for at, stored in solved.1 {
    if at.me.fighter == fighter { weights[seen_from(0, 0, at)] = stored }
  }

  (summary, weights)
}

// These compare floats exactly, since the least noise could change how a lead such as 1/128 prints.
test "the order of the fighters changes nothing" (seed: Int, drawn_least: LeastWeight) {
  least = each(1, drawn_least)
  base = each(samples.random_duel(seed), samples.long_guessing() + "\n")
  giant = samples.random_fighter(base, "giant", seed ^ 1)
  imp = samples.random_fighter(base, "imp", seed ^ 2)
  one = solve_and_read(base + giant + imp, least)
  other = solve_and_read(base + imp + giant, least)
  expect one.0.lead() == -other.0.lead()
  for fighter in 0..2 {
    expect answers_for(fighter, one) == answers_for(1 - fighter, other)
  }
}

fn expect_twins_to_change_nothing(base: Str) {
  twins = solve_and_read("{base}fighter a\nfighter b")
  for fighter in 0..2 {
    expect answers_for(fighter, twins) == answers_for(0, solve_and_read(base))
  }
}

test "of two positions that are equally weak, both sides name the same one" {
  expect_twins_to_change_nothing(samples.random_duel(-4698))
}

test "identical fighters are even, and each gets the answers of a duel without fighters" (
  seed: Int,
) {
  base = samples.random_duel(seed)
  expect_twins_to_change_nothing(base)

  rules = description.parse(
    base + samples.random_fighter(base, "a", seed ^ 1) + samples.random_fighter(base, "b", seed ^ 1)
  )
  expect solve(rules, Numbering(rules)).lead() == 0.0
}

test "an action is useless just when no reachable position needs it" (seed: Int) {
  text = each(samples.random_duel(seed), samples.random_match(seed))
  rules = description.parse(text)
  (solved, weights) = solve_and_read(text)
  fighter = each(0..rules.fighters.size)
  findings = solved.summaries[fighter].findings
  reachable = model.reachable(rules).filter(at => at.me.fighter == fighter)
  expect findings.reachable == reachable.size

  var values = Map<Position, F64>()
  for action in 0..rules.actions.size {
    var legal = 0, picked = 0, is_needed = false
    for position in reachable {
      row = model.legal(rules, position.me).find(action) else continue
      legal += 1
      picked += Int(weights[position][action] > 0)
      var payoffs = model.payoffs(rules, position, edit values)
      value = model.matrix_value(payoffs)
      _ = payoffs.remove(row)
      if payoffs.is_empty() or model.matrix_value(payoffs) < value - 1e-6 { is_needed = true }
    }

    expect findings.is_useless(action) == not is_needed
    expect (findings.legal[action], findings.picked[action]) == (legal, picked)
  }
}

// Solves the position where both players have no stamina. The scores are for when neither rests,
// only I do, only the rival does, and both do.
fn findings_on_resting(scores: [F64; 4]) -> Findings {
  rules = description.parse(
    "rounds 2\nwarmth 1\nstamina 1\nsnowballs 0\naction rest\ngains 1 stamina\naction wait"
  )
  numbers = Numbering(rules)
  moves = of_both_fighters(rules, numbers)
  reachable = BitSet.of([numbers.pair_id(Pair { fighter: 0, me: 0, rival: 0 })])
  division = Division(numbers)
  later = scores.map(score => settled(score))
  round = Round {
    number: 1,
    duel: proof_only(rules),
    numbers,
    division,
    payoffs: Payoffs { numbers, moves, later },
    action_count: 2,
    least_weight: 1,
    reachable,
  }

  var worths = [settled(0.0)]
  round.solve_run(0, edit worths, [0]).findings[0]
}

// In a duel where one more point of stamina is worth `edge`, that's what resting is worth.
fn is_rest_useless(edge: F64) -> Bool { findings_on_resting([0.0, edge, -edge, 0.0]).is_useless(0) }

test "an action is useless unless it's worth more than a millionth of a win" {
  expect is_rest_useless(0.9e-6)
  expect not is_rest_useless(1.1e-6)
}

// Resting has a chance of about half the edge, and adds about that much to the position's value.
test "an action that's too rare for the table to pick can still be needed" {
  edge = each(1e-3, 1e-5)
  findings = findings_on_resting([edge, -1.0, 0.0, 1.0])
  expect findings.picked[0] == 0 and not findings.is_useless(0)
}

// What the designer is told about a solved duel.
import unicode
import ./duel { Duel, FighterId }
import ./findings { Findings }
import ./mix { ActionId, LeastWeight, packed_size }
import ./numbering { Numbering }
import ./solver { Solved, Summary }

// A smaller gain prints as zero, so there's no point in saying where it is.
const least_shown = 0.0000005

pub fn text(duel: Duel, numbers: Numbering, solved: Solved) -> Text {
  var parts: List<Text> = [sizes(duel, numbers, solved) + least_allowed(solved.least_weight)]
  if duel.has_two_fighters() { parts.push(standing(duel, solved.lead())) }
  for fighter, summary in solved.summaries {
    heading = if duel.has_two_fighters() { "For {duel.name(fighter)}:\n" } else { "" }
    parts.push(heading + usage(duel, fighter, summary.findings))
    parts.push(useless(duel, fighter, summary.findings))
    parts.push(rounding(summary))
  }

  parts.join("\n")
}

fn sizes(duel: Duel, numbers: Numbering, solved: Solved) -> Text {
  reachable = solved.summaries.sum(summary => summary.findings.reachable)
  positions = numbers.position_count().with_noun("position")
  "Solved {positions}, and stored each mix in {packed_size(duel.actions.size)} bytes.\n"
    + "Of those, {reachable.with_commas()} can come up in a duel, and the rest of this is about them.\n"
}

fn least_allowed(least: LeastWeight) -> Text {
  if least == 1 { "" } else { "The least weight allowed is {least}/{mix.whole}.\n" }
}

fn standing(duel: Duel, lead: F64) -> Text {
  margin = lead.abs().to_fixed(6)
  if margin == "0.000000" { return "With perfect play, the duel is even.\n" }
  leader = if lead > 0.0 { 0 } else { 1 }
  "With perfect play, {duel.name(leader)} is ahead by {margin}.\n"
}

fn usage(duel: Duel, fighter: FighterId, findings: Findings) -> Text {
  var rows: List<List<Text>> = [["action", "legal in", "picked in"]]
  for id, action in duel.actions {
    if not duel.has_action(fighter, id) { continue }
    rows.push([action.name, findings.legal[id].with_commas(), findings.picked[id].with_commas()])
  }

  unicode.format_table(rows, [:left, :right, :right])
}

fn useless(duel: Duel, fighter: FighterId, findings: Findings) -> Text {
  var names = List<Str>()
  for id, action in duel.actions {
    if duel.has_action(fighter, id) and findings.is_useless(id) { names.push(action.name) }
  }

  if names.is_empty() { return "Useless actions: none\n" }
  advice = if names.size == 1 {
    "A perfect player does as well without it."
  } else {
    "A perfect player does as well without any one of them. Drop one, and solve again."
  }

  // Without its quotes, this name would seem to say that no action is useless.
  listed = if names is ["none"] { "\"none\"" } else { names.join(", ") }
  var out = "Useless actions: {listed}\n  {advice}\n"
  if action_to_keep(duel, fighter, findings) is some(id) {
    out.add("  Keep {duel.actions[id].name}, though: it's the only action that costs nothing.\n")
  }

  out
}

spec fn has_free(duel: Duel, fighter: FighterId, id: Int) -> Bool {
  0 <= id < duel.actions.size
    and fighter < duel.fighters.size
    and not mix.has(duel.fighters[fighter].lacks, id)
    and duel.actions[id].cost.stamina == 0
    and duel.actions[id].cost.snowballs == 0
}

spec fn has_other_free(duel: Duel, fighter: FighterId, id: Int) -> Bool {
  any other in 0..duel.actions.size { other != id and has_free(duel, fighter, other) }
}

// A fighter has to have a free action, so its only one has to stay, even if it's useless.
fn action_to_keep(duel: Duel, fighter: FighterId, findings: Findings) -> ActionId? {
  claim if result is some(id) { id < duel.actions.size }
  claim every id in 0..duel.actions.size {
    (result == id)
      == (findings.is_useless(id)
        and has_free(duel, fighter, id)
        and not has_other_free(duel, fighter, id))
  }

  // Dropping any other useless action leaves the fighter a free one.
  claim if any id in 0..duel.actions.size { has_free(duel, fighter, id) } {
    every dropped in 0..duel.actions.size {
      if findings.is_useless(dropped) and result != dropped {
        has_other_free(duel, fighter, dropped)
      }
    }
  }

  free = duel.fighters[fighter].free_actions(duel.actions)
  for id in 0..duel.actions.size {
    if free == mix.only(id) and findings.is_useless(id) { return id }
  }

  none
}

fn rounding(summary: Summary) -> Text {
  var out = "What a perfect opponent gains from the rounding, if a win is 1 and a loss is -1:\n"
  out.add("  {summary.start.gain().to_fixed(6)} from the start\n")
  out.add("  {summary.findings.greatest_gain().to_fixed(6)} at most")
  if summary.findings.weakest is some(weakest) and weakest.gain >= least_shown {
    out.add(", from round {weakest.position.round}, where\n")
    out.add("    the table's player has {weakest.position.me}\n")
    out.add("    the opponent has {weakest.position.rival}")
  }

  out + "\n"
}

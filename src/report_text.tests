// Builds the report that a test expects, and reads one that was printed. The wording is written out
// here, apart from report.stet's.
import server/scenarios { CommandResult }
import ./duel { Duel, FighterId }

// What a report says before it comes to the actions.
pub data Opening {
  positions: Int,
  reachable: Int,
  mix_size: Int = 2,
  least: Int? = none,
  // Such as "the duel is even".
  standing: Text? = none,
}

// What `solve` prints. There's a section for each fighter.
pub fn report_of(opening: Opening, sections: [Text]) -> CommandResult {
  var stdout = """
    Solved {opening.positions.with_noun("position")}, and stored each mix in {opening.mix_size} bytes.
    Of those, {opening.reachable} can come up in a duel, and the rest of this is about them.

    """
  if opening.least is some(least) { stdout.add("The least weight allowed is {least}/256.\n") }
  if opening.standing is some(standing) { stdout.add("\nWith perfect play, {standing}.\n") }
  for text in sections { stdout.add("\n{text}") }
  CommandResult { stdout }
}

// `actions` runs from the first action's row to the end of the advice on useless ones.
pub fn section(actions: Str, gains: Str = no_gains, fighter: Str? = none) -> Text {
  heading = if fighter is some(name) { "For {name}:\n" } else { "" }
  """
    {heading}action  legal in  picked in
    {actions}

    What a perfect opponent gains from the rounding, if a win is 1 and a loss is -1:
    {gains}

    """
}

pub const drop_it = "A perfect player does as well without it."

pub const drop_one =
  "A perfect player does as well without any one of them. Drop one, and solve again."

pub fn keep(action: Str) -> Text {
  "Keep {action}, though: it's the only action that costs nothing."
}

const no_gains = "  0.000000 from the start\n  0.000000 at most"

// The last three arguments say where the gain is greatest.
pub fn gains_of(from_start: Str, at_most: Str, round: Int, player: Str, opponent: Str) -> Text {
  """
      {from_start} from the start
      {at_most} at most, from round {round}, where
        the table's player has {player}
        the opponent has {opponent}
    """
}

// A player with no stamina and no snowballs.
pub fn with_only(warmth: Int) -> Text { "{warmth} warmth, 0 stamina, 0 snowballs" }

// The part of a report that's about one fighter.
pub fn section_for(report: Str, rules: Duel, fighter: FighterId) -> Str {
  if rules.has_two_fighters() { report.split_text("\nFor ").list()[fighter + 1] } else { report }
}

// The names that a reader takes from one fighter's list of useless actions.
pub fn read_useless(report: Str) -> List<Str> {
  [listed] = report.lines().filter_map(line => line.strip_prefix("Useless actions: "))
    else panic("there's one line of useless actions")
  match listed {
    "none" => []
    "\"none\"" => ["none"]
    else => listed.split_text(", ").list()
  }
}

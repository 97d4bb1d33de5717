// Puts mixes and rules into words.
import unicode
import ./duel { Action, Duel, Fighter, FighterId, Player, Supplies }
import ./mix { Mix, whole }

// Begins a complaint with the fighter that it's about, if there is one.
pub fn about(fighter: Text?, complaint: Str) -> Text {
  if fighter is some(name) { "for {name}, {complaint}" } else { complaint }
}

// Such as "throw 96/256, duck 160/256". It leaves out the actions that are never picked.
pub fn odds(duel: Duel, chosen: Mix) -> Text {
  var parts = List<Text>()
  for id, action in duel.actions {
    if chosen.weights[id] > 0 { parts.push("{action.name} {chosen.weights[id]}/{whole}") }
  }

  parts.join(", ")
}

// Such as "Me (imp)", or just "Me" in a duel without fighters.
pub fn label(duel: Duel, role: Str, player: Player) -> Text {
  if duel.has_two_fighters() { "{role} ({duel.name(player.fighter)})" } else { role }
}

pub fn ranges(duel: Duel) -> Text {
  separator = if duel.has_two_fighters() { "; " } else { ", " }
  fighters = duel.fighters.map(fighter => about(fighter.name, own_ranges(fighter)))
  "the round is 1 to {duel.rounds}{separator}{fighters.join(separator)}"
}

fn own_ranges(fighter: Fighter) -> Text {
  "warmth 1 to {fighter.warmth}, "
    + "stamina 0 to {fighter.capacity.stamina} and snowballs 0 to {fighter.capacity.snowballs}"
}

// What the player who's this fighter needs to know before the first round.
pub fn rules(duel: Duel, fighter: FighterId) -> Text {
  var rows: List<List<Text>> = [["action", "costs", "gains", "hits"]]
  for action in duel.actions {
    rows.push([action.name, supplies(action.cost), supplies(action.gain), hits(duel, action)])
  }

  """
    Leave the computer with no warmth, or be the warmer after {duel.rounds.with_noun("round")}.
    {players(duel, fighter)}To leave, press Ctrl-D.

    {unicode.format_table(rows, [:left, :left, :left, :left])}
    """
}

fn players(duel: Duel, fighter: FighterId) -> Text {
  if not duel.has_two_fighters() { return "You {abilities(duel, fighter)}. " }
  other = duel.rival_of(fighter)
  "You are {duel.name(fighter)}, who {abilities(duel, fighter)}.\n"
    + "The computer is {duel.name(other)}, who {abilities(duel, other)}.\n"
}

// Such as "can hold 4 stamina and 1 snowball, and lacks duck".
fn abilities(duel: Duel, fighter: FighterId) -> Text {
  var lacked = List<Str>()
  for id, action in duel.actions {
    if not duel.has_action(fighter, id) { lacked.push(action.name) }
  }

  capacity = duel.fighters[fighter].capacity
  holds = "can hold {capacity.stamina} stamina and {capacity.snowballs.with_noun("snowball")}"
  if lacked.is_empty() { holds } else { "{holds}, and lacks {lacked.join(", ")}" }
}

fn supplies(amounts: Supplies) -> Text {
  var parts = List<Text>()
  if amounts.stamina > 0 { parts.push("{amounts.stamina} stamina") }
  if amounts.snowballs > 0 { parts.push(amounts.snowballs.with_noun("snowball")) }
  listed(parts)
}

// Such as "throw/pack for 1, rest for 2".
fn hits(duel: Duel, action: Action) -> Text {
  var targets = Map<Int, List<Str>>()
  for id, target in duel.actions {
    if action.damage[id] > 0 {
      targets.get_or_insert(action.damage[id], []).push(target.name)
    }
  }

  listed(targets.map((damage, names) => "{names.join("/")} for {damage}"))
}

fn listed(parts: [Text]) -> Text {
  if parts.is_empty() { "-" } else { parts.join(", ") }
}

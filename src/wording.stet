// Puts mixes and rules into words.
import unicode
import ./duel { Action, Duel, Fighter, Profile, Supplies }
import ./mix { Mix, whole }

// Begins a complaint with the fighter that it's about, if there is one.
pub fn about(fighter: Text?, complaint: Str) -> Text {
  if fighter is some(name) { "for {name}, {complaint}" } else { complaint }
}

// Such as "throw 96/256, duck 160/256". It leaves out the actions that are never picked.
pub fn odds(duel: Duel, chosen: Mix) -> Text {
  var parts = List<Text>()
  for id, action in duel.actions {
    if chosen.weights[id] > 0 { parts.push("{action.name} {chosen.weights[id]}/{whole}") }
  }

  parts.join(", ")
}

// Such as "Me (imp)", or just "Me" in a duel without fighters.
pub fn player(duel: Duel, role: Str, fighter: Fighter) -> Text {
  if duel.has_fighters() { "{role} ({duel.name(fighter.side)})" } else { role }
}

pub fn ranges(duel: Duel) -> Text {
  separator = if duel.has_fighters() { "; " } else { ", " }
  sides = duel.sides.map(profile => about(profile.name, own_ranges(profile)))
  "the round is 1 to {duel.rounds}{separator}{sides.join(separator)}"
}

fn own_ranges(profile: Profile) -> Text {
  "warmth 1 to {profile.warmth}, "
    + "stamina 0 to {profile.capacity.stamina} and snowballs 0 to {profile.capacity.snowballs}"
}

// What a player needs to know before the first round.
pub fn rules(duel: Duel) -> Text {
  var rows: List<List<Text>> = [["action", "costs", "gains", "hits"]]
  for action in duel.actions {
    rows.push([action.name, supplies(action.cost), supplies(action.gain), hits(duel, action)])
  }

  """
    Leave the computer with no warmth, or be the warmer after {duel.rounds.with_noun("round")}.
    You can hold {duel.sides[0].capacity.stamina} stamina and {duel.sides[0].capacity.snowballs.with_noun("snowball")}. To leave, press Ctrl-D.

    {unicode.format_table(rows, [:left, :left, :left, :left])}
    """
}

fn supplies(amounts: Supplies) -> Text {
  var parts = List<Text>()
  if amounts.stamina > 0 { parts.push("{amounts.stamina} stamina") }
  if amounts.snowballs > 0 { parts.push(amounts.snowballs.with_noun("snowball")) }
  listed(parts)
}

// Such as "throw/pack for 1, rest for 2".
fn hits(duel: Duel, action: Action) -> Text {
  var targets = Map<Int, List<Str>>()
  for id, target in duel.actions {
    if action.damage[id] > 0 {
      targets.get_or_insert(action.damage[id], []).push(target.name)
    }
  }

  listed(targets.map((damage, names) => "{names.join("/")} for {damage}"))
}

fn listed(parts: [Text]) -> Text {
  if parts.is_empty() { "-" } else { parts.join(", ") }
}

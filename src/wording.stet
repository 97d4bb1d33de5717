// Puts mixes and rules into words.
import ./duel { Duel }
import ./mix { Mix, whole }

// Such as "throw 96/256, duck 160/256". It leaves out the actions that are never picked.
pub fn odds(duel: Duel, chosen: Mix) -> Text {
  var parts = List<Text>()
  for id, action in duel.actions {
    if chosen.weights[id] > 0 { parts.push("{action.name} {chosen.weights[id]}/{whole}") }
  }

  parts.join(", ")
}

pub fn ranges(duel: Duel) -> Text {
  "the round is 1 to {duel.rounds}, warmth 1 to {duel.warmth}, "
    + "stamina 0 to {duel.capacity.stamina} and snowballs 0 to {duel.capacity.snowballs}"
}

// The rules again, worked out ahead for every fighter, so that the solver can play a round with two
// subtractions.
import ./duel { Duel }
import ./mix { ActionId, ActionSet, max_actions }
import ./numbering { FighterId, Numbering }

pub data Move {
  action: ActionId,
  // The fighter after the action, before any hit.
  next: FighterId,
}

// A fighter's legal moves, in the order of their actions.
pub data Choices { legal: ActionSet, moves: List<Move> }

// How much a hit lowers a fighter's number.
type Drop = Int where 0 <= it < 1 << 28

pub type Moves { pub readonly choices: List<Choices>, drops: [[Drop; max_actions]; max_actions] }

pub fn Moves.new(duel: Duel, numbers: Numbering) -> Moves {
  var drops: [[Drop; max_actions]; max_actions] = [[0; max_actions]; max_actions]
  for id, action in duel.actions {
    for target, damage in action.damage { drops[id][target] = damage * numbers.warmth_step }
  }

  choices = List.filled_by(numbers.fighter_count, id => choices_of(duel, numbers, id))
  Moves { choices, drops }
}

fn choices_of(duel: Duel, numbers: Numbering, id: FighterId) -> Choices {
  fighter = numbers.fighter(id)
  legal = duel.legal_actions(fighter)
  var moves = List<Move>()
  for at, action in duel.actions {
    if not mix.has(legal, at) { continue }
    moves.push(Move { action: at, next: numbers.fighter_id(duel.after_acting(fighter, action)) })
  }

  Choices { legal, moves }
}

// Returns the numbers of both fighters after a round. A fighter who's out has a negative one.
pub inline fn Moves.play(self, mine: Move, theirs: Move) -> (Int, Int) {
  (mine.next - @drops[theirs.action][mine.action], theirs.next - @drops[mine.action][theirs.action])
}

// The rules again, worked out ahead for every fighter, so that the solver can play a round with two
// subtractions.
import ./duel { Amount, Duel, Fighter, Position }
import ./mix { ActionId, ActionSet, max_actions }
import ./shapes { FighterId, Shapes }

pub data Move {
  action: ActionId,
  // The fighter after the action, before any hit.
  next: FighterId,
}

// A fighter's legal moves, in the order of their actions.
pub data Choices { legal: ActionSet, moves: List<Move> }

// How much a hit lowers a fighter's number.
type Drop = Int where 0 <= it < 1 << 28

pub type Moves { pub readonly choices: List<Choices>, drops: [[Drop; max_actions]; max_actions] }

// Each fighter's number leads to that fighter's legal set.
pub spec fn Moves.has_legal_sets(self, duel: Duel, numbers: Shapes) -> Bool {
  @choices.size == numbers.count
    and every id, choices in @choices { choices.legal == duel.legal_actions(numbers.fighter(id)) }
}

// It also leads to that fighter's moves, and each hit takes off its damage.
pub spec fn Moves.has_moves(self, duel: Duel, numbers: Shapes) -> Bool {
  (every id, choices in @choices {
    lists_moves(choices.moves, duel, numbers, numbers.fighter(id))
  })
    and every id, action in duel.actions {
      every target in 0..max_actions {
        @drops[id][target] == action.damage[target] * numbers.warmth_step
      }
    }
}

pub fn Moves.new(duel: Duel, numbers: Shapes) -> Moves {
  claim result.has_legal_sets(duel, numbers)
  claim result.has_moves(duel, numbers)

  var drops: [[Drop; max_actions]; max_actions] = [[0; max_actions]; max_actions]
  for id, action in duel.actions {
    for target, damage in action.damage { drops[id][target] = damage * numbers.warmth_step }
  }

  choices = List.filled_by(numbers.count, id => choices_of(duel, numbers, id))
  Moves { choices, drops }
}

spec fn Move.is_open_to(self, duel: Duel, numbers: Shapes, fighter: Fighter) -> Bool {
  duel.is_legal(fighter, @action)
    and @next < numbers.count
    and numbers.fighter(@next) == duel.after_acting(fighter, duel.actions[@action])
}

// There's one move for each of the fighter's legal actions, in order, and no other.
spec fn lists_moves(moves: [Move], duel: Duel, numbers: Shapes, fighter: Fighter) -> Bool {
  (every move in moves { move.is_open_to(duel, numbers, fighter) })
    and (every i in 1..moves.size { moves[i - 1].action < moves[i].action })
    and every id in 0..duel.actions.size {
      if duel.is_legal(fighter, id) {
        any move in moves { move.action == id }
      }
    }
}

fn choices_of(duel: Duel, numbers: Shapes, id: FighterId) -> Choices {
  claim result.legal == duel.legal_actions(numbers.fighter(id))
  claim lists_moves(result.moves, duel, numbers, numbers.fighter(id))

  fighter = numbers.fighter(id)
  legal = duel.legal_actions(fighter)
  var moves = List<Move>()
  for at, action in duel.actions {
    if not mix.has(legal, at) { continue }
    moves.push(Move { action: at, next: numbers.fighter_id(duel.after_acting(fighter, action)) })
  }

  Choices { legal, moves }
}

// Returns the numbers of both fighters after a round. A fighter who's out has a negative one.
pub inline fn Moves.play(self, mine: Move, theirs: Move) -> (Int, Int) {
  (mine.next - @drops[theirs.action][mine.action], theirs.next - @drops[mine.action][theirs.action])
}

// The solver's shortcut plays a round just as the rules do, from any position and for any moves.
pub proof fn moves_follow_the_rules(
  duel: Duel,
  numbers: Shapes,
  moves: Moves,
  from: Position,
  mine: Move,
  theirs: Move,
) {
  require numbers.has(from.me)
    and numbers.has(from.rival)
    and moves.has_legal_sets(duel, numbers)
    and moves.has_moves(duel, numbers)
  require mine.is_open_to(duel, numbers, from.me) and theirs.is_open_to(duel, numbers, from.rival)

  spec next = duel.advance(from, mine.action, theirs.action)
  claim stands_for(numbers, moves.play(mine, theirs).0, next.me)
  claim stands_for(numbers, moves.play(mine, theirs).1, next.rival)

  a_hit_lowers_the_number(numbers, mine.next, duel.actions[theirs.action].damage[mine.action])
  a_hit_lowers_the_number(numbers, theirs.next, duel.actions[mine.action].damage[theirs.action])
}

spec fn stands_for(numbers: Shapes, id: Int, fighter: Fighter) -> Bool {
  if fighter.warmth == 0 { return id < 0 }
  0 <= id < numbers.count and numbers.fighter(id) == fighter
}

proof fn a_hit_lowers_the_number(numbers: Shapes, id: FighterId, damage: Amount) {
  require id < numbers.count

  spec was = numbers.fighter(id)
  claim stands_for(numbers, id - damage * numbers.warmth_step, Fighter {
    ..was,
    warmth: max(was.warmth - damage, 0),
  })
}

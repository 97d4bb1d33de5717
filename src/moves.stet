// The rules again, worked out ahead for every shape of one side's fighter, so that the solver can
// play a round with two subtractions.
import ./duel { Amount, Duel, Fighter, Position, max_sides }
import ./mix { ActionId, ActionSet, max_actions }
import ./numbering { Numbering }
import ./shapes { FighterId, Shapes }

pub data Move {
  action: ActionId,
  // The fighter after the action, before any hit.
  next: FighterId,
}

// A fighter's legal moves, in the order of their actions. Some action is free, so there's always
// one.
pub data Choices { legal: ActionSet, moves: MoveList }

pub type MoveList = List<Move> where 1 <= it.size <= max_actions

// How much a hit lowers a fighter's number.
type Drop = Int where 0 <= it < 1 << 28

pub type Moves { pub readonly choices: List<Choices>, drops: [[Drop; max_actions]; max_actions] }

// Each fighter's number leads to that fighter's legal set.
pub spec fn Moves.has_legal_sets(self, duel: Duel, shapes: Shapes) -> Bool {
  @choices.size == shapes.count
    and every id, choices in @choices { choices.legal == duel.legal_actions(shapes.fighter(id)) }
}

// It also leads to that fighter's moves, and each hit takes off its damage.
pub spec fn Moves.has_moves(self, duel: Duel, shapes: Shapes) -> Bool {
  (every id, choices in @choices { lists_moves(choices.moves, duel, shapes, shapes.fighter(id)) })
    and every id, action in duel.actions {
      every target in 0..max_actions {
        @drops[id][target] == action.damage[target] * shapes.warmth_step
      }
    }
}

pub fn Moves.new(duel: Duel, shapes: Shapes) -> Moves {
  claim result.has_legal_sets(duel, shapes)
  claim result.has_moves(duel, shapes)

  var drops: [[Drop; max_actions]; max_actions] = [[0; max_actions]; max_actions]
  for id, action in duel.actions {
    for target, damage in action.damage { drops[id][target] = damage * shapes.warmth_step }
  }

  choices = List.filled_by(shapes.count, id => choices_of(duel, shapes, id))
  Moves { choices, drops }
}

// A side's moves are at its own place, and its rival's are at the other.
pub type BothMoves = [Moves; max_sides]

pub fn of_both_sides(duel: Duel, numbers: Numbering) -> BothMoves {
  claim every side in 0..max_sides {
    result[side].has_legal_sets(duel, numbers.shapes[side])
      and result[side].has_moves(duel, numbers.shapes[side])
  }

  [Moves(duel, numbers.shapes[0]), Moves(duel, numbers.shapes[1])]
}

spec fn Move.is_open_to(self, duel: Duel, shapes: Shapes, fighter: Fighter) -> Bool {
  duel.is_legal(fighter, @action)
    and @next < shapes.count
    and shapes.fighter(@next) == duel.after_acting(fighter, duel.actions[@action])
}

// There's one move for each of the fighter's legal actions, in order, and no other.
spec fn lists_moves(moves: [Move], duel: Duel, shapes: Shapes, fighter: Fighter) -> Bool {
  (every move in moves { move.is_open_to(duel, shapes, fighter) })
    and (every i in 1..moves.size { moves[i - 1].action < moves[i].action })
    and every id in 0..duel.actions.size {
      if duel.is_legal(fighter, id) {
        any move in moves { move.action == id }
      }
    }
}

fn choices_of(duel: Duel, shapes: Shapes, id: FighterId) -> Choices {
  claim result.legal == duel.legal_actions(shapes.fighter(id))
  claim lists_moves(result.moves, duel, shapes, shapes.fighter(id))

  fighter = shapes.fighter(id)
  legal = duel.legal_actions(fighter)
  var moves = List<Move>()
  for at, action in duel.actions {
    if not mix.has(legal, at) { continue }
    moves.push(Move { action: at, next: shapes.fighter_id(duel.after_acting(fighter, action)) })
  }

  Choices { legal, moves }
}

// Returns the number of this side's fighter after a round, which is negative if they're out.
pub inline fn Moves.after(self, own: Move, other: Move) -> Int {
  own.next - @drops[other.action][own.action]
}

// The solver's shortcut plays a round just as the rules do, from any position and for any moves.
pub proof fn moves_follow_the_rules(
  duel: Duel,
  shapes: Shapes,
  moves: Moves,
  from: Position,
  mine: Move,
  theirs: Move,
) {
  require shapes.has(from.me)
    and moves.has_legal_sets(duel, shapes)
    and moves.has_moves(duel, shapes)
  require from.round <= duel.rounds
  require mine.is_open_to(duel, shapes, from.me) and duel.is_legal(from.rival, theirs.action)

  spec id = moves.after(mine, theirs)
  claim stands_for(shapes, id, duel.advance(from, mine.action, theirs.action).me)
  claim stands_for(shapes, id, duel.advance(from.mirrored(), theirs.action, mine.action).rival)

  a_hit_lowers_the_number(shapes, mine.next, duel.actions[theirs.action].damage[mine.action])
}

spec fn stands_for(shapes: Shapes, id: Int, fighter: Fighter) -> Bool {
  if fighter.warmth == 0 { return id < 0 }
  0 <= id < shapes.count and shapes.fighter(id) == fighter
}

proof fn a_hit_lowers_the_number(shapes: Shapes, id: FighterId, damage: Amount) {
  require id < shapes.count

  spec was = shapes.fighter(id)
  claim stands_for(shapes, id - damage * shapes.warmth_step, Fighter {
    ..was,
    warmth: max(was.warmth - damage, 0),
  })
}

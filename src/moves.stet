// The rules again, worked out ahead for each of one fighter's combinations, so that the solver can
// play a round with two subtractions.
import ./combinations { CombinationId, Combinations }
import ./duel { Amount, Duel, Player, Position, max_fighters }
import ./mix { ActionId, ActionSet, max_actions }
import ./numbering { Numbering }

pub data Move {
  action: ActionId,
  // The combination after the action, before any hit.
  next: CombinationId,
}

// A player's legal moves, in the order of their actions. Some action is free, so there's always
// one.
pub data Choices { legal: ActionSet, moves: MoveList }

pub type MoveList = List<Move> where 1 <= it.size <= max_actions

// How much a hit lowers a combination's number.
type Drop = Int where 0 <= it < 1 << 28

pub type Moves { pub readonly choices: List<Choices>, drops: [[Drop; max_actions]; max_actions] }

// Each combination's number leads to its legal set.
pub spec fn Moves.has_legal_sets(self, duel: Duel, combinations: Combinations) -> Bool {
  @choices.size == combinations.count and every id, choices in @choices {
    choices.legal == duel.legal_actions(combinations.player(id))
  }
}

// It also leads to its moves, and each hit takes off its damage.
pub spec fn Moves.has_moves(self, duel: Duel, combinations: Combinations) -> Bool {
  (every id, choices in @choices {
    lists_moves(choices.moves, duel, combinations, combinations.player(id))
  })
    and every id, action in duel.actions {
      every target in 0..max_actions {
        @drops[id][target] == action.damage[target] * combinations.warmth_step
      }
    }
}

pub fn Moves.new(duel: Duel, combinations: Combinations) -> Moves {
  claim result.has_legal_sets(duel, combinations)
  claim result.has_moves(duel, combinations)

  var drops: [[Drop; max_actions]; max_actions] = [[0; max_actions]; max_actions]
  for id, action in duel.actions {
    for target, damage in action.damage { drops[id][target] = damage * combinations.warmth_step }
  }

  choices = List.filled_by(combinations.count, id => choices_of(duel, combinations, id))
  Moves { choices, drops }
}

// A fighter's moves are at its own place, and its rival's are at the other.
pub type BothMoves = [Moves; max_fighters]

pub fn of_both_fighters(duel: Duel, numbers: Numbering) -> BothMoves {
  claim every fighter in 0..max_fighters {
    result[fighter].has_legal_sets(duel, numbers.combinations[fighter])
      and result[fighter].has_moves(duel, numbers.combinations[fighter])
  }

  [Moves(duel, numbers.combinations[0]), Moves(duel, numbers.combinations[1])]
}

spec fn Move.is_open_to(self, duel: Duel, combinations: Combinations, player: Player) -> Bool {
  duel.is_legal(player, @action)
    and @next < combinations.count
    and combinations.player(@next) == duel.after_acting(player, duel.actions[@action])
}

// There's one move for each of the player's legal actions, in order, and no other.
spec fn lists_moves(moves: [Move], duel: Duel, combinations: Combinations, player: Player) -> Bool {
  (every move in moves { move.is_open_to(duel, combinations, player) })
    and (every i in 1..moves.size { moves[i - 1].action < moves[i].action })
    and every id in 0..duel.actions.size {
      if duel.is_legal(player, id) {
        any move in moves { move.action == id }
      }
    }
}

fn choices_of(duel: Duel, combinations: Combinations, id: CombinationId) -> Choices {
  claim result.legal == duel.legal_actions(combinations.player(id))
  claim lists_moves(result.moves, duel, combinations, combinations.player(id))

  player = combinations.player(id)
  legal = duel.legal_actions(player)
  var moves = List<Move>()
  for at, action in duel.actions {
    if not mix.has(legal, at) { continue }
    moves.push(Move { action: at, next: combinations.id_of(duel.after_acting(player, action)) })
  }

  Choices { legal, moves }
}

// Returns the number of the player's combination after a round, which is negative if they're out.
pub inline fn Moves.after(self, own: Move, other: Move) -> Int {
  own.next - @drops[other.action][own.action]
}

// The solver's shortcut plays a round just as the rules do, from any position and for any moves.
pub proof fn moves_follow_the_rules(
  duel: Duel,
  combinations: Combinations,
  moves: Moves,
  from: Position,
  mine: Move,
  theirs: Move,
) {
  require combinations.has(from.me)
    and moves.has_legal_sets(duel, combinations)
    and moves.has_moves(duel, combinations)
  require from.round <= duel.rounds
  require mine.is_open_to(duel, combinations, from.me) and duel.is_legal(from.rival, theirs.action)

  spec id = moves.after(mine, theirs)
  claim stands_for(combinations, id, duel.advance(from, mine.action, theirs.action).me)
  claim stands_for(
    combinations,
    id,
    duel.advance(from.mirrored(), theirs.action, mine.action).rival,
  )

  a_hit_lowers_the_number(combinations, mine.next, duel.actions[theirs.action].damage[mine.action])
}

spec fn stands_for(combinations: Combinations, id: Int, player: Player) -> Bool {
  if player.warmth == 0 { return id < 0 }
  0 <= id < combinations.count and combinations.player(id) == player
}

proof fn a_hit_lowers_the_number(combinations: Combinations, id: CombinationId, damage: Amount) {
  require id < combinations.count

  spec was = combinations.player(id)
  claim stands_for(combinations, id - damage * combinations.warmth_step, Player {
    ..was,
    warmth: max(was.warmth - damage, 0),
  })
}

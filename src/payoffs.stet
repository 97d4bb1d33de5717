// What a round's positions are worth, given what those of the next round are.
//
// A win is worth 1, a draw 0 and a loss -1.
import ./duel { FighterId }
import ./matrix { Matrix, Solution, Vector }
import ./minimax
import ./mix { Mix, max_actions, whole }
import ./moves { BothMoves, Choices, Move, MoveList }
import ./numbering { Numbering, Pair }
import ./precision { greater, lesser }

// An action is needed where doing without it costs more than this, which is well above the error in
// a matrix's value.
const least_loss = 1e-6

// What a position is worth to the player who's `me` in it.
pub data Worth {
  // With perfect play on both sides.
  value: F64,
  // When they play the stored mixes from here on, against a rival who knows them and makes the
  // most of it.
  secured: F64,
}

// The worth of a duel that's over.
pub inline fn settled(score: F64) -> Worth { Worth { value: score, secured: score } }

// What a perfect rival gains from the rounding. Only noise could make the difference negative.
pub fn Worth.gain(self) -> F64 { greater(@value - @secured, 0.0) }

pub data Payoffs {
  numbers: Numbering,
  moves: read BothMoves,
  // The next round's worths, in the order of its pairs' numbers.
  later: [Worth],
}

// What the player who sees the pair can do.
pub inline fn Payoffs.choices(self, pair: Pair) -> read Choices {
  @moves[pair.fighter].choices[pair.me]
}

inline fn Payoffs.replies(self, pair: Pair) -> read MoveList {
  @moves[1 - pair.fighter].choices[pair.rival].moves
}

inline fn Payoffs.after(self, fighter: FighterId, mine: Move, theirs: Move) -> Worth {
  (me, rival) = (@moves[fighter].after(mine, theirs), @moves[1 - fighter].after(theirs, mine))
  if min(me, rival) >= 0 { return @later[@numbers.pair_id(Pair { fighter, me, rival })] }
  settled(F64(Int(me >= 0) - Int(rival >= 0)))
}

inline fn Payoffs.fill(self, edit game: Matrix, pair: Pair) {
  mine = @choices(pair).moves
  theirs = @replies(pair)
  game.rows = mine.size
  game.columns = theirs.size
  for i, my_move in mine {
    for j, their_move in theirs {
      game.cells[i][j] = @after(pair.fighter, my_move, their_move).value
    }
  }
}

// Solves the matrix in which the player who sees the pair has the rows. It's built in `game`, so
// that one matrix can be used again without being cleared.
pub inline fn Payoffs.solve(self, edit game: Matrix, pair: Pair) -> Solution {
  @fill(edit game, pair)
  minimax.solve(game)
}

// What a mix gets against the rival's best reply to it.
pub inline fn Payoffs.secured(self, pair: Pair, chosen: Mix) -> F64 {
  replies = @replies(pair)
  var totals: Vector = [0.0; max_actions]
  for my_move in @choices(pair).moves {
    weight = chosen.weights[my_move.action]
    if weight == 0 { continue }
    for j, their_move in replies {
      totals[j] += F64(weight) * @after(pair.fighter, my_move, their_move).secured
    }
  }

  var least = totals[0]
  for total in totals[1..replies.size] { least = lesser(least, total) }
  least / F64(whole)
}

// Whether a pair that has this value would be worth less without one of the player's moves.
pub fn Payoffs.needs(self, pair: Pair, row: Int, value: F64) -> Bool {
  var game = Matrix.new()
  @fill(edit game, pair)
  if game.rows == 1 { return true }
  game.rows -= 1
  game.cells[row] = game.cells[game.rows]
  minimax.solve(game).value < value - least_loss
}

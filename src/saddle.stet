// Solves a matrix that needs no mixing, as most don't.
import ./matrix { Matrix, Solution, Vector, tolerance }
import ./mix { max_actions }
import ./precision { greater, lesser, noise }

// Returns none if it has no saddle point. Among choices that are equally safe, each player takes
// the one that does best on average, which gives the other the most room for mistakes.
pub inline fn solve(game: Matrix) -> Solution? {
  var highest: Vector = [-2.0; max_actions], column_sums: Vector = [0.0; max_actions]
  var row = 0, floor = -2.0, row_sum = 0.0
  for i in 0..game.rows {
    var lowest = 2.0, sum = 0.0
    for j in 0..game.columns {
      cell = game.cells[i][j]
      lowest = lesser(lowest, cell)
      sum += cell
      highest[j] = greater(highest[j], cell)
      column_sums[j] += cell
    }

    if is_better(lowest, sum, floor, row_sum) { (row, floor, row_sum) = (i, lowest, sum) }
  }

  var column = 0
  for j in 1..game.columns {
    if is_better(-highest[j], -column_sums[j], -highest[column], -column_sums[column]) {
      column = j
    }
  }

  if highest[column] - floor > tolerance { return none }
  var rows: Vector = [0.0; max_actions], columns: Vector = [0.0; max_actions]
  rows[row] = 1.0
  columns[column] = 1.0
  Solution { value: game.cells[row][column], rows, columns }
}

inline fn is_better(worst: F64, sum: F64, other_worst: F64, other_sum: F64) -> Bool {
  worst > other_worst + noise or (worst >= other_worst - noise and sum > other_sum + noise)
}

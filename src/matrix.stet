// A small zero-sum game, and what counts as a solution of it. One player picks a row and the other
// a column, and the cell is what the first wins from the second. minimax.stet finds the solutions.
import ./mix { max_actions }
import ./precision { greater, lesser }

// A solution's value is within this of the true one, and neither player could gain more than this
// by leaving their mix.
pub const tolerance = 1e-9

pub type Dimension = Int where 1 <= it <= max_actions
pub type Vector = [F64; max_actions]

// The cells that are in use are from -1 to 1, and the rest are ignored.
pub data Matrix { rows: Dimension, columns: Dimension, cells: [Vector; max_actions] }

// The chance of picking each row, and each column.
pub data Solution { value: F64, rows: Vector, columns: Vector }

// The same solution, for the player who had the columns.
pub fn Solution.mirrored(self) -> Solution {
  Solution { value: -@value, rows: @columns, columns: @rows }
}

pub fn Matrix.new() -> Matrix {
  Matrix { rows: 1, columns: 1, cells: [[0.0; max_actions]; max_actions] }
}

// The true value is between what one mix is sure to win and what the other is sure to hold it to.
// So if those meet, the mixes are right, however they were found.
pub fn Matrix.checked(self, row_shares: Vector, column_shares: Vector) -> Solution? {
  rows = try normalized(row_shares)
  columns = try normalized(column_shares)
  var against: Vector = [0.0; max_actions], ceiling = -2.0
  for i in 0..@rows {
    var payoff = 0.0
    for j in 0..@columns {
      payoff += columns[j] * @cells[i][j]
      against[j] += rows[i] * @cells[i][j]
    }

    ceiling = greater(ceiling, payoff)
  }

  var floor = 2.0
  for j in 0..@columns { floor = lesser(floor, against[j]) }
  if ceiling - floor > tolerance { return none }
  Solution { value: (floor + ceiling) / 2.0, rows, columns }
}

fn normalized(shares: Vector) -> Vector? {
  var total = 0.0, chances = shares
  for share in shares { total += share }
  if not (0.0 < total < F64.infinity()) { return none }
  scale = 1.0 / total
  for edit chance in chances { chance *= scale }
  chances
}

// The simplex method in whole numbers, for the rare matrix that floating point can't solve.
import big { Integer }
import ./labels { Labels }
import ./matrix { Matrix, Vector }
import ./mix { max_actions }

// Cells are rounded to multiples of 2^-40, which is a thousandth of the matrix module's tolerance.
const unit = 1 << 40

// The matrix, with the limits as an extra column and the costs as an extra row. Every entry stands
// for itself over `denominator`.
type Tableau { entries: List<List<Integer>>, denominator: Integer, labels: Labels }

// Returns the shares of the rows and of the columns. Bland's rule, of always pivoting on the lowest
// label, rules out cycles.
pub fn solve(game: Matrix) -> (Vector, Vector) {
  var tableau = Tableau.new(game)
  while tableau.entering_column() is some(column) {
    tableau.pivot(tableau.leaving_row(column), column)
  }

  var costs: Vector = [0.0; max_actions], limits: Vector = [0.0; max_actions]
  for j in 0..game.columns { costs[j] = tableau.float_at(game.rows, j) }
  for i in 0..game.rows { limits[i] = tableau.float_at(i, game.columns) }
  tableau.labels.read_off(costs, limits)
}

fn Tableau.new(game: Matrix) -> Tableau {
  var entries = List<List<Integer>>()
  for i in 0..game.rows {
    entries.push(game.cells[i][..game.columns].map(to_positive) + [Integer.from_int(1)])
  }

  entries.push(List.filled(game.columns, Integer.from_int(-1)) + [Integer.from_int(0)])
  Tableau { entries, denominator: Integer.from_int(1), labels: Labels.new() }
}

fn to_positive(cell: F64) -> Integer {
  Integer.from_float(((cell + 2.0) * F64(unit)).round()) else panic("a cell is from -1 to 1")
}

fn Tableau.entering_column(self) -> Int? {
  costs = @entries[@entries.size - 1]
  List
    .filled_by(costs.size - 1, j => j)
    .filter(j => costs[j].sign() < 0)
    .min_by(j => @labels.columns[j])
}

// The row with the least ratio of its limit to its entry in the column.
fn Tableau.leaving_row(self, column: Int) -> Int {
  last = @entries[0].size - 1
  var best: Int? = none
  for i, row in @entries[..@entries.size - 1] {
    if row[column].sign() <= 0 { continue }
    if best is some(other) {
      order = row[last].mul(@entries[other][column]).compare(@entries[other][last].mul(row[column]))
      if order > 0 or (order == 0 and @labels.rows[i] > @labels.rows[other]) { continue }
    }

    best = i
  }

  best else panic("a game with positive cells is bounded")
}

// The new entries are determinants of parts of the first tableau, so each division is exact.
fn Tableau.pivot(edit self, row: Int, column: Int) {
  pivot_row = copy @entries[row]
  for i, edit entries in @entries {
    if i == row { continue }
    factor = copy entries[column]
    for j, edit entry in entries {
      product = entry.mul(pivot_row[column]).sub(factor.mul(pivot_row[j]))
      entry = product.div_rem_truncated(@denominator)?.quotient else panic("a pivot is positive")
    }

    entries[column] = factor.neg()
  }

  swap(edit @entries[row][column], edit @denominator)
  @labels.exchange(row, column)
}

fn Tableau.float_at(self, row: Int, column: Int) -> F64 {
  @entries[row][column].divide_to_float(@denominator) else panic("a share is at most 1")
}

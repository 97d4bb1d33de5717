// The simplex method in floating point.
import ./labels { Labels }
import ./matrix { Dimension, Matrix, Vector }
import ./mix { max_actions }
import ./precision { Real, greater, noise }

// Far more than a matrix of this size takes, unless the pivots are going around in a cycle.
const max_pivots = 32

// Finds the columns' chances that hold the best row to the least. The rows' chances are the dual
// solution. It returns the shares of the rows and of the columns, unchecked, or none if it gives
// up.
pub inline fn solve<N: Real>(game: Matrix) -> (Vector, Vector)? {
  var tableau = Tableau<N>.new(game)
  for _ in 0..max_pivots {
    costs = to_floats(tableau.costs)
    var column = 0
    for j in 1..game.columns {
      if costs[j] < costs[column] { column = j }
    }

    if costs[column] > -noise {
      return tableau.labels.read_off(costs, to_floats(tableau.limits))
    }

    tableau.pivot(try tableau.leaving_row(column), column)
  }

  none
}

inline fn to_floats<N: Real>(row: [N; max_actions]) -> Vector {
  var floats: Vector = [0.0; max_actions]
  for j in 0..max_actions { floats[j] = row[j].nearest_float() }
  floats
}

type Tableau<N: Real> {
  height: Dimension,
  entries: [[N; max_actions]; max_actions],
  limits: [N; max_actions],
  costs: [N; max_actions],
  labels: Labels,
}

// Begins with the safest column and the best reply to it. The reply's row says that the chances add
// up to 1, and each other row says how far it falls short of the reply. So only the differences
// between cells go in, and those keep all of their digits, however small they are.
inline fn Tableau.new(game: Matrix) -> Tableau<N> {
  (reply, start) = reply_to_safest_column(game)
  best = game.cells[reply]
  zeros = [N.from_float(0.0); max_actions]
  var entries = [zeros; max_actions], limits = zeros, costs = zeros
  for i in 0..game.rows {
    limits[i] = difference<N>(best[start], game.cells[i][start])
    for j in 0..game.columns {
      entries[i][j] = limits[i].minus(difference<N>(best[j], game.cells[i][j]))
    }

    entries[i][start] = N.from_float(-1.0)
  }

  for j in 0..game.columns {
    entries[reply][j] = N.from_float(keep[start][j])
    costs[j] = difference<N>(best[j], best[start])
  }

  limits[reply] = N.from_float(1.0)
  costs[start] = N.from_float(1.0)
  var labels = Labels.new()
  labels.exchange(reply, start)
  Tableau { height: game.rows, entries, limits, costs, labels }
}

inline fn difference<N: Real>(a: F64, b: F64) -> N { N.from_float(a).minus(N.from_float(b)) }

// The place of the cell that's the least of the columns' greatest.
inline fn reply_to_safest_column(game: Matrix) -> (Int, Int) {
  var highest = game.cells[0], row = 0, column = 0
  for i in 1..game.rows {
    for j in 0..max_actions { highest[j] = greater(highest[j], game.cells[i][j]) }
  }

  for j in 1..game.columns {
    if highest[j] < highest[column] { column = j }
  }

  while game.cells[row][column] < highest[column] { row += 1 }
  (row, column)
}

// The row with the least ratio of its limit to its entry in the column. Each limit gets some
// leeway, so that of rows which tie but for noise, the one with the largest entry wins. If the
// noise chose, the pivots could go around in a cycle.
inline fn Tableau.leaving_row(self, column: Int) -> Int? {
  var row: Int? = none, least_ratio = N.from_float(F64.infinity())
  for i in 0..@height {
    entry = @entries[i][column]
    ratio = @limits[i].plus(N.leeway).over(entry)
    if entry.nearest_float() > N.least_pivot and ratio.is_below(least_ratio) {
      (row, least_ratio) = (i, ratio)
    }
  }

  row
}

inline fn Tableau.pivot(edit self, row: Int, column: Int) {
  scale = N.from_float(1.0).over(@entries[row][column])
  step = @limits[row].times(scale)

  // The pivot's row is scaled with a 1 in the pivot's own place. A mask puts that there, for the
  // reason that `keep` gives.
  var pivot_row = @entries[row]
  for j in 0..max_actions {
    mask = keep[column][j]
    pivot_row[j] = pivot_row[j].masked(mask).plus(1.0 - mask).times(scale)
  }

  for i in 0..@height {
    @limits[i] = @limits[i].minus(@entries[i][column].times(step))
    eliminate(edit @entries[i], pivot_row, column)
  }

  eliminate(edit @costs, pivot_row, column)
  @entries[row] = pivot_row
  @limits[row] = step
  @labels.exchange(row, column)
}

// Multiplying by keep[j] clears entry j of a row. Storing a zero there would stall the vector load
// that comes next.
const keep: [Vector; max_actions] = all_but_diagonal()

fn all_but_diagonal() -> [Vector; max_actions] {
  var masks = [[1.0; max_actions]; max_actions]
  for j in 0..max_actions { masks[j][j] = 0.0 }
  masks
}

inline fn eliminate<N: Real>(edit row: [N; max_actions], pivot_row: [N; max_actions], column: Int) {
  factor = row[column]
  for j in 0..max_actions {
    row[j] = row[j].masked(keep[column][j]).minus(factor.times(pivot_row[j]))
  }
}

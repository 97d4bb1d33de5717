// Solves a small zero-sum game. One player picks a row and the other a column, and the cell is what
// the first wins from the second.
import hint
import ./exact
import ./mix { max_actions }
import ./precision { Real, Wide }

// A solution's value is within this of the true one, and neither player could gain more than this
// by leaving their mix.
pub const tolerance = 1e-9

// Differences below this are taken to be floating-point noise.
const noise = 1e-12

// Far more than a matrix of this size takes, unless the pivots are going around in a cycle.
const max_pivots = 32

pub type Dimension = Int where 1 <= it <= max_actions
pub type Vector = [F64; max_actions]

// The cells that are in use are from -1 to 1, and the rest are ignored.
pub data Matrix { rows: Dimension, columns: Dimension, cells: [Vector; max_actions] }

// The chance of picking each row, and each column.
pub data Solution { value: F64, rows: Vector, columns: Vector }

// The same solution, for the player who had the columns.
pub fn Solution.mirrored(self) -> Solution {
  Solution { value: -@value, rows: @columns, columns: @rows }
}

pub fn Matrix.new() -> Matrix {
  Matrix { rows: 1, columns: 1, cells: [[0.0; max_actions]; max_actions] }
}

pub inline fn Matrix.solve(self) -> Solution { @saddle_point() else @solve_mixed() }

fn Matrix.solve_mixed(self) -> Solution {
  // Whole numbers are far slower, so they're only for what floating point has tried and failed at.
  claim before exact.solve(_) {
    last Matrix.simplex returned found and (found is none or last Matrix.checked returned none)
  }

  // Wide numbers come between F64s and those.
  claim before exact.solve(_) { last Matrix.solve_widely returned none }
  claim before Matrix.solve_widely(_) { last Matrix.solve_in returned none }

  // Inlined, this would give the solver's loop a version for AVX-512, which measured slower.
  hint.no_inline()
  if @solve_in<F64>() is some(mixed) { return mixed }

  // F64s can go astray when rows or columns are almost the same.
  if @solve_widely() is some(mixed) { return mixed }
  (rows, columns) = exact.solve(self)
  @checked(rows, columns) else panic("exact arithmetic solves every matrix")
}

inline fn Matrix.solve_in<N: Real>(self) -> Solution? {
  (rows, columns) = try @simplex<N>()
  @checked(rows, columns)
}

// With `simd`, a fused multiply-add is one instruction.
simd fn Matrix.solve_widely(self) -> Solution? { @solve_in<Wide>() }

// Most matrices need no mixing. Among choices that are equally safe, each player takes the one that
// does best on average, which gives the other the most room for mistakes.
inline fn Matrix.saddle_point(self) -> Solution? {
  var highest: Vector = [-2.0; max_actions], column_sums: Vector = [0.0; max_actions]
  var row = 0, floor = -2.0, row_sum = 0.0
  for i in 0..@rows {
    var lowest = 2.0, sum = 0.0
    for j in 0..@columns {
      cell = @cells[i][j]
      lowest = lesser(lowest, cell)
      sum += cell
      highest[j] = greater(highest[j], cell)
      column_sums[j] += cell
    }

    if is_better(lowest, sum, floor, row_sum) { (row, floor, row_sum) = (i, lowest, sum) }
  }

  var column = 0
  for j in 1..@columns {
    if is_better(-highest[j], -column_sums[j], -highest[column], -column_sums[column]) {
      column = j
    }
  }

  if highest[column] - floor > tolerance { return none }
  var rows: Vector = [0.0; max_actions], columns: Vector = [0.0; max_actions]
  rows[row] = 1.0
  columns[column] = 1.0
  Solution { value: @cells[row][column], rows, columns }
}

inline fn is_better(worst: F64, sum: F64, other_worst: F64, other_sum: F64) -> Bool {
  worst > other_worst + noise or (worst >= other_worst - noise and sum > other_sum + noise)
}

// Finds the columns' chances that hold the best row to the least. The rows' chances are the dual
// solution.
inline fn Matrix.simplex<N: Real>(self) -> (Vector, Vector)? {
  var tableau = Tableau<N>.new(self)
  for _ in 0..max_pivots {
    costs = to_floats(tableau.costs)
    var column = 0
    for j in 1..@columns {
      if costs[j] < costs[column] { column = j }
    }

    if costs[column] > -noise {
      return tableau.labels.read_off(costs, to_floats(tableau.limits))
    }

    tableau.pivot(try tableau.leaving_row(column), column)
  }

  none
}

inline fn to_floats<N: Real>(row: [N; max_actions]) -> Vector {
  var floats: Vector = [0.0; max_actions]
  for j in 0..max_actions { floats[j] = row[j].nearest_float() }
  floats
}

type Tableau<N: Real> {
  height: Dimension,
  entries: [[N; max_actions]; max_actions],
  limits: [N; max_actions],
  costs: [N; max_actions],
  labels: Labels,
}

// Begins with the safest column and the best reply to it. The reply's row says that the chances add
// up to 1, and each other row says how far it falls short of the reply. So only the differences
// between cells go in, and those keep all of their digits, however small they are.
inline fn Tableau.new(game: Matrix) -> Tableau<N> {
  (reply, start) = game.reply_to_safest_column()
  best = game.cells[reply]
  zeros = [N.from_float(0.0); max_actions]
  var entries = [zeros; max_actions], limits = zeros, costs = zeros
  for i in 0..game.rows {
    limits[i] = difference<N>(best[start], game.cells[i][start])
    for j in 0..game.columns {
      entries[i][j] = limits[i].minus(difference<N>(best[j], game.cells[i][j]))
    }

    entries[i][start] = N.from_float(-1.0)
  }

  for j in 0..game.columns {
    entries[reply][j] = N.from_float(keep[start][j])
    costs[j] = difference<N>(best[j], best[start])
  }

  limits[reply] = N.from_float(1.0)
  costs[start] = N.from_float(1.0)
  var labels = Labels.new()
  labels.exchange(reply, start)
  Tableau { height: game.rows, entries, limits, costs, labels }
}

inline fn difference<N: Real>(a: F64, b: F64) -> N { N.from_float(a).minus(N.from_float(b)) }

// The place of the cell that's the least of the columns' greatest.
inline fn Matrix.reply_to_safest_column(self) -> (Int, Int) {
  var highest = @cells[0], row = 0, column = 0
  for i in 1..@rows {
    for j in 0..max_actions { highest[j] = greater(highest[j], @cells[i][j]) }
  }

  for j in 1..@columns {
    if highest[j] < highest[column] { column = j }
  }

  while @cells[row][column] < highest[column] { row += 1 }
  (row, column)
}

// The row with the least ratio of its limit to its entry in the column. Each limit gets some
// leeway, so that of rows which tie but for noise, the one with the largest entry wins. If the
// noise chose, the pivots could go around in a cycle.
inline fn Tableau.leaving_row(self, column: Int) -> Int? {
  var row: Int? = none, least_ratio = N.from_float(F64.infinity())
  for i in 0..@height {
    entry = @entries[i][column]
    ratio = @limits[i].minus(N.from_float(-N.leeway)).over(entry)
    if entry.nearest_float() > N.least_pivot and ratio.is_below(least_ratio) {
      (row, least_ratio) = (i, ratio)
    }
  }

  row
}

inline fn Tableau.pivot(edit self, row: Int, column: Int) {
  scale = N.from_float(1.0).over(@entries[row][column])
  step = @limits[row].times(scale)
  var pivot_row = @entries[row]
  for j in 0..max_actions {
    mask = keep[column][j]
    pivot_row[j] = pivot_row[j].masked(mask).minus(N.from_float(mask - 1.0)).times(scale)
  }

  for i in 0..@height {
    @limits[i] = @limits[i].minus(@entries[i][column].times(step))
    eliminate(edit @entries[i], pivot_row, column)
  }

  eliminate(edit @costs, pivot_row, column)
  @entries[row] = pivot_row
  @limits[row] = step
  @labels.exchange(row, column)
}

// Multiplying by keep[j] clears entry j of a row. Storing a zero there would stall the vector load
// that comes next.
const keep: [Vector; max_actions] = all_but_diagonal()

fn all_but_diagonal() -> [Vector; max_actions] {
  var masks = [[1.0; max_actions]; max_actions]
  for j in 0..max_actions { masks[j][j] = 0.0 }
  masks
}

inline fn eliminate<N: Real>(edit row: [N; max_actions], pivot_row: [N; max_actions], column: Int) {
  factor = row[column]
  for j in 0..max_actions {
    row[j] = row[j].masked(keep[column][j]).minus(factor.times(pivot_row[j]))
  }
}

// Which variable each row and column of a simplex tableau stands for. The game's column j is j, and
// the slack of its row i is max_actions + i.
pub type Labels { pub readonly rows: [Int; max_actions], pub readonly columns: [Int; max_actions] }

pub fn Labels.new() -> Labels {
  Labels { rows: [8, 9, 10, 11, 12, 13, 14, 15], columns: [0, 1, 2, 3, 4, 5, 6, 7] }
}

pub fn Labels.exchange(edit self, row: Int, column: Int) {
  swap(edit @rows[row], edit @columns[column])
}

// Returns the shares of the game's rows and columns, from the edges of a finished tableau.
pub fn Labels.read_off(self, costs: Vector, limits: Vector) -> (Vector, Vector) {
  var rows: Vector = [0.0; max_actions], columns: Vector = [0.0; max_actions]
  for at in 0..max_actions {
    // Noise can leave a zero slightly negative.
    if @columns[at] >= max_actions { rows[@columns[at] - max_actions] = greater(costs[at], 0.0) }
    if @rows[at] < max_actions { columns[@rows[at]] = greater(limits[at], 0.0) }
  }

  (rows, columns)
}

// The true value is between what one mix is sure to win and what the other is sure to hold it to.
// So if those meet, the mixes are right, however they were found.
fn Matrix.checked(self, row_shares: Vector, column_shares: Vector) -> Solution? {
  rows = try normalized(row_shares)
  columns = try normalized(column_shares)
  var against: Vector = [0.0; max_actions], ceiling = -2.0
  for i in 0..@rows {
    var payoff = 0.0
    for j in 0..@columns {
      payoff += columns[j] * @cells[i][j]
      against[j] += rows[i] * @cells[i][j]
    }

    ceiling = greater(ceiling, payoff)
  }

  var floor = 2.0
  for j in 0..@columns { floor = lesser(floor, against[j]) }
  if ceiling - floor > tolerance { return none }
  Solution { value: (floor + ceiling) / 2.0, rows, columns }
}

fn normalized(shares: Vector) -> Vector? {
  var total = 0.0, chances = shares
  for share in shares { total += share }
  if not (0.0 < total < F64.infinity()) { return none }
  scale = 1.0 / total
  for edit chance in chances { chance *= scale }
  chances
}

// These are one instruction each, since unlike min and max they needn't deal with a NaN.
pub inline fn lesser(a: F64, b: F64) -> F64 {
  if a < b { a } else { b }
}

pub inline fn greater(a: F64, b: F64) -> F64 {
  if a > b { a } else { b }
}

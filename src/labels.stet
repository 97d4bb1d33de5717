// The bookkeeping that the simplex method needs, in floating point and in whole numbers alike.
import ./matrix { Vector }
import ./mix { max_actions }
import ./precision { greater }

// Which variable each row and column of a simplex tableau stands for. The game's column j is j, and
// the slack of its row i is max_actions + i.
pub type Labels { pub readonly rows: [Int; max_actions], pub readonly columns: [Int; max_actions] }

// At first, the tableau's columns are the game's own, and its rows are the slacks.
pub fn Labels.new() -> Labels {
  Labels { rows: counting_from(max_actions), columns: counting_from(0) }
}

inline fn counting_from(first: Int) -> [Int; max_actions] {
  var labels = [0; max_actions]
  for at in 0..max_actions { labels[at] = first + at }
  labels
}

pub fn Labels.exchange(edit self, row: Int, column: Int) {
  swap(edit @rows[row], edit @columns[column])
}

// Returns the shares of the game's rows and columns, from the edges of a finished tableau.
pub fn Labels.read_off(self, costs: Vector, limits: Vector) -> (Vector, Vector) {
  var rows: Vector = [0.0; max_actions], columns: Vector = [0.0; max_actions]
  for at in 0..max_actions {
    // Noise can leave a zero slightly negative.
    if @columns[at] >= max_actions { rows[@columns[at] - max_actions] = greater(costs[at], 0.0) }
    if @rows[at] < max_actions { columns[@rows[at]] = greater(limits[at], 0.0) }
  }

  (rows, columns)
}

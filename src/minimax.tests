import random
import ./matrix { Dimension, Vector }
import ./mix { max_actions }

fn matrix_of(rows: [List<F64>]) -> Matrix {
  var cells = [[0.0; max_actions]; max_actions]
  for i, row in rows { cells[i][..row.size].copy_from(row) }
  Matrix { rows: rows.size, columns: rows[0].size, cells }
}

fn is_near(found: [F64], expected: [F64]) -> Bool {
  every i in 0..expected.size { (found[i] - expected[i]).abs() < 1e-12 }
}

test "rock, paper, scissors, where rock's win counts double" {
  solution = solve(matrix_of([[0.0, -0.5, 1.0], [0.5, 0.0, -0.5], [-1.0, 0.5, 0.0]]))
  expect is_near([solution.value], [0.0])
  expect is_near(solution.rows, [0.25, 0.5, 0.25])
  expect is_near(solution.columns, [0.25, 0.5, 0.25])
}

test "an uneven game, with a column that's never worth picking" {
  solution = solve(matrix_of([[1.0, 1.0, -1.0], [-1.0, 1.0, 0.0]]))
  expect is_near([solution.value], [-1.0 / 3.0])
  expect is_near(solution.rows, [1.0 / 3.0, 2.0 / 3.0])
  expect is_near(solution.columns, [1.0 / 3.0, 0.0, 2.0 / 3.0])
}

test "of two safe choices, each player takes the one that punishes mistakes" {
  solution = solve(matrix_of([[0.0, 0.0, 0.0], [0.0, 0.0, 1.0], [0.0, -1.0, 0.0]]))
  expect is_near(solution.rows, [0.0, 1.0, 0.0])
  expect is_near(solution.columns, [0.0, 1.0, 0.0])
}

test "equally safe choices are compared on all of their cells, and then the first is taken" {
  rows: List<List<F64>> = [[0.0, 0.0, 0.75], [0.0, 0.5, 0.5], [0.0, 0.75, 0.0], [0.0, 0.5, 0.5]]
  expect is_near(solve(matrix_of(rows)).rows, [0.0, 1.0, 0.0, 0.0])

  transposed = List.filled_by(3, j => rows.map(row => -row[j]))
  expect is_near(solve(matrix_of(transposed)).columns, [0.0, 1.0, 0.0, 0.0])
}

test "the check refuses either player's mix if it's off by over a billionth, or isn't a mix" {
  pennies = matrix_of([[1.0, -1.0], [-1.0, 1.0]])
  even: Vector = [0.5, 0.5, 0.0, 0.0, 0.0, 0.0, 0.0, 0.0]
  expect pennies.checked(even, even) is not none

  var bad: Vector = [0.0; max_actions]
  (bad[0], bad[1]) =
    each((0.5 + 1e-9, 0.5 - 1e-9), (0.0, 0.0), (F64.infinity(), 1.0), (F64.nan(), 1.0))
  expect pennies.checked(bad, even) is none
  expect pennies.checked(even, bad) is none
}

// The definition of a solution: no row does better than the value, and no column either.
fn expect_solved(game: Matrix, solution: Solution) {
  for (chances, count) in [(solution.rows, game.rows), (solution.columns, game.columns)] {
    var total = 0.0
    for at, chance in chances {
      expect if at < count { chance >= 0.0 } else { chance == 0.0 }
      total += chance
    }

    expect (total - 1.0).abs() < 1e-12
  }

  for i in 0..game.rows {
    var payoff = 0.0
    for j in 0..game.columns { payoff += solution.columns[j] * game.cells[i][j] }
    expect payoff <= solution.value + 1e-9
  }

  for j in 0..game.columns {
    var payoff = 0.0
    for i in 0..game.rows { payoff += solution.rows[i] * game.cells[i][j] }
    expect payoff >= solution.value - 1e-9
  }
}

// Ties and near ties are what's hard, so the cells are wins, losses and draws, with some of them
// moved a little toward a draw.
fn awkward_matrix(rows: Dimension, columns: Dimension, seed: Int) -> Matrix {
  var rng = random.new(seed), cells = [[0.0; max_actions]; max_actions]
  nudge = 0.1.powi(rng.below(14))
  for edit row in cells {
    for edit cell in row {
      cell = F64(rng.between(-1, 1))
      if rng.chance(0.5) { cell *= 1.0 - nudge * rng.float() }
    }
  }

  Matrix { rows, columns, cells }
}

test "any matrix is solved" (rows: Dimension, columns: Dimension, seed: Int) {
  game = awkward_matrix(rows, columns, seed)
  expect_solved(game, solve(game))
}

test "wide numbers alone solve an awkward matrix" (rows: Dimension, columns: Dimension, seed: Int) {
  game = awkward_matrix(rows, columns, seed)
  expect_solved(game, solve_widely(game) else panic("it isn't solved"))
}

test "exact arithmetic alone solves any matrix" (rows: Dimension, columns: Dimension, seed: Int) {
  game = awkward_matrix(rows, columns, seed)
  (row_shares, column_shares) = exact.solve(game)
  expect_solved(game, game.checked(row_shares, column_shares) else panic("it isn't a solution"))
}

test "F64s seldom fail, and the matrix is solved when they do" {
  var failures = 0
  for seed in 0..3000 {
    game = awkward_matrix(8, 8, seed)
    expect_solved(game, solve(game))
    if simplex.solve<F64>(game) is some((rows, columns))
        and game.checked(rows, columns) is not none {
      continue
    }

    failures += 1
  }

  expect 1 <= failures <= 150
}

// The slower ways would hide a slip here, and make a large duel far slower.
test "F64s alone solve ordinary matrices of every shape" {
  (height, width) = (each(1..=8), each(1..=8))
  var rng = random.new(8 * height + width)
  for _ in 0..20 {
    game =
      matrix_of(List.filled_by(height, _ => List.filled_by(width, _ => 2.0 * rng.float() - 1.0)))
    (rows, columns) = simplex.solve<F64>(game) else panic("it gave up")
    expect_solved(game, game.checked(rows, columns) else panic("it isn't a solution"))
  }
}

fn is_solved_in_floats(game: Matrix) -> Bool {
  (solve_in<F64>(game) else solve_widely(game)) is not none
}

// Whole numbers are so slow that one matrix in a few hundred would double a duel's time.
test "no awkward matrix is left to whole numbers" {
  (rows, columns) = each((8, 8), (8, 5), (5, 8), (4, 4))
  for seed in 0..3000 {
    expect is_solved_in_floats(awkward_matrix(rows, columns, seed))
  }
}

// Works back through a duel of eight free actions with random hits, and passes on each matrix.
fn each_matrix_of_a_long_duel(seed: Int, visit: fn(Matrix)) {
  var rng = random.new(seed)
  levels = rng.between(4, 9)
  hits = List.filled_by(max_actions, _ => List.filled_by(max_actions, _ => rng.below(4)))
  var values =
    List.filled_by(levels, me => List.filled_by(levels, rival => F64((me - rival).sign())))
  for _ in 0..40 {
    later = copy values
    for me in 1..levels {
      for rival in 1..levels {
        game = matrix_of(List.filled_by(max_actions, i => {
          List.filled_by(
            max_actions,
            j => later[max(me - hits[j][i], 0)][max(rival - hits[i][j], 0)],
          )
        }))

        visit(game)
        values[me][rival] = solve(game).value
      }
    }
  }
}

test "no matrix of a long duel, whose values come ever closer, is left to whole numbers" {
  each_matrix_of_a_long_duel(each(0..100), game => { expect is_solved_in_floats(game) })
}

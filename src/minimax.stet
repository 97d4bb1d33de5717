// Solves a matrix by the quickest way that works: a saddle point, then the simplex method in F64s,
// then in wide numbers, and last in whole numbers.
import ./exact
import ./matrix { Matrix, Solution }
import ./precision { Real, Wide }
import ./saddle
import ./simplex

// Only the saddle point is inlined. With the simplex method in it, the solver's loop gets a version
// for AVX-512, which measured slower.
pub inline fn solve(game: Matrix) -> Solution { saddle.solve(game) else solve_mixed(game) }

fn solve_mixed(game: Matrix) -> Solution {
  // Each way is far slower than the one before, so it's tried only once that one has failed.
  claim before solve_in<Wide>(_) { last solve_in<F64>(_) returned none }
  claim before exact.solve(_) { last solve_in<Wide>(_) returned none }

  if solve_in<F64>(game) is some(mixed) { return mixed }

  // F64s can go astray when rows or columns are almost the same.
  if solve_widely(game) is some(mixed) { return mixed }
  (rows, columns) = exact.solve(game)
  game.checked(rows, columns) else panic("exact arithmetic solves every matrix")
}

inline fn solve_in<N: Real>(game: Matrix) -> Solution? {
  // It fails only if the simplex method gave up, or the check refused its answer.
  claim if result is none {
    last simplex.solve returned found and (found is none or last Matrix.checked returned none)
  }

  (rows, columns) = try simplex.solve<N>(game)
  game.checked(rows, columns)
}

// With `simd`, a fused multiply-add is one instruction.
simd fn solve_widely(game: Matrix) -> Solution? { solve_in<Wide>(game) }

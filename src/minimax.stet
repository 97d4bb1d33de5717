// Solves a matrix by the quickest way that works: a saddle point, then the simplex method in F64s,
// then in wide numbers, and last in whole numbers.
import hint
import ./exact
import ./matrix { Matrix, Solution }
import ./precision { Real, Wide }
import ./saddle
import ./simplex

pub inline fn solve(game: Matrix) -> Solution { saddle.solve(game) else solve_mixed(game) }

fn solve_mixed(game: Matrix) -> Solution {
  // Whole numbers are far slower, so they're only for what floating point has tried and failed at.
  claim before exact.solve(_) {
    last simplex.solve returned found and (found is none or last Matrix.checked returned none)
  }

  // Wide numbers come between F64s and those.
  claim before exact.solve(_) { last solve_widely returned none }
  claim before solve_widely(_) { last solve_in returned none }

  // Inlined, this would give the solver's loop a version for AVX-512, which measured slower.
  hint.no_inline()
  if solve_in<F64>(game) is some(mixed) { return mixed }

  // F64s can go astray when rows or columns are almost the same.
  if solve_widely(game) is some(mixed) { return mixed }
  (rows, columns) = exact.solve(game)
  game.checked(rows, columns) else panic("exact arithmetic solves every matrix")
}

inline fn solve_in<N: Real>(game: Matrix) -> Solution? {
  (rows, columns) = try simplex.solve<N>(game)
  game.checked(rows, columns)
}

// With `simd`, a fused multiply-add is one instruction.
simd fn solve_widely(game: Matrix) -> Solution? { solve_in<Wide>(game) }

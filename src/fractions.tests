// A plain solver in exact fractions. Unlike model.tests, it can tell whether two actions lose just
// the same in the rounding, but it's only quick enough for tiny duels.
import big { Integer }
import ./duel { Duel, Position }
import ./model

// It's in its lowest terms, and its bottom is positive.
pub data Fraction { top: Integer, bottom: Integer }

fn whole(n: Int) -> Fraction {
  Fraction { top: Integer.from_int(n), bottom: Integer.from_int(1) }
}

fn quotient(a: Integer, b: Integer) -> Integer {
  a.div_rem_floor(b)?.quotient else panic("b isn't 0")
}

fn reduced(top: Integer, bottom: Integer) -> Fraction {
  common = top.magnitude.gcd(bottom.magnitude).to_integer().mul_int(bottom.sign())
  Fraction { top: quotient(top, common), bottom: quotient(bottom, common) }
}

fn Fraction.minus(self, other: Fraction) -> Fraction {
  reduced(@top.mul(other.bottom).sub(other.top.mul(@bottom)), @bottom.mul(other.bottom))
}

fn Fraction.times(self, other: Fraction) -> Fraction {
  reduced(@top.mul(other.top), @bottom.mul(other.bottom))
}

fn Fraction.over(self, other: Fraction) -> Fraction {
  reduced(@top.mul(other.bottom), @bottom.mul(other.top))
}

fn Fraction.compare(self, other: Fraction) -> Int { @minus(other).top.sign() }

// The chances are for the player's legal actions, and are none if another mix may be perfect too.
pub data Perfect { value: Fraction, chances: List<Fraction>? }

pub fn solve(duel: Duel, at: Position, edit known: Map<Position, Perfect>) -> Perfect {
  if model.final_score(duel, at) is not none {
    return Perfect { value: whole((at.me.warmth - at.rival.warmth).sign()), chances: none }
  }

  if known.get(at) is some(perfect) { return perfect }
  found = solve_matrix(model.legal(duel, at.me).map(mine => {
    model.legal(duel, at.rival).map(theirs => {
      solve(duel, model.next(duel, at, mine, theirs), edit known).value
    })
  }))

  known[at] = found
  found
}

// The textbook simplex method, on a full tableau, with Bland's rule.
fn solve_matrix(rows: [List<Fraction>]) -> Perfect {
  (height, width) = (rows.size, rows[0].size + rows.size)
  var tableau = List.filled_by(height, i => {
    rows[i].map(cell => cell.minus(whole(-2)))
      + List.filled_by(height + 1, k => whole(Int(k == i or k == height)))
  })

  tableau.push(List.filled_by(width + 1, j => whole(-Int(j < width - height))))
  var basis = List.filled_by(height, i => width - height + i)
  while tableau[height][..width].find_where(cost => cost.top.negative) is some(column) {
    open = List.filled_by(height, i => i).filter(i => tableau[i][column].top.sign() > 0)
    ratios = open.map(i => tableau[i][width].over(tableau[i][column]))
    row = open
        .filter(
          i => ratios.all(ratio => tableau[i][width].over(tableau[i][column]).compare(ratio) <= 0)
        )
        .min_by(i => basis[i])
      else panic("it's bounded")
    pivot_row = tableau[row].map(entry => entry.over(tableau[row][column]))
    for edit entries in tableau {
      factor = copy entries[column]
      for j, edit entry in entries { entry = entry.minus(factor.times(pivot_row[j])) }
    }

    tableau[row] = pivot_row
    basis[row] = column
  }

  // If no limit is 0, the dual has just one solution.
  total = tableau[height][width]
  is_only = tableau[..height].all(entries => not entries[width].top.is_zero())
  chances = tableau[height][width - height..width].map(cost => cost.over(total))
  Perfect {
    value: whole(1).over(total).minus(whole(2)),
    chances: if is_only { some(chances) } else { none },
  }
}

// Takes each chance down to a 256th, and gives what's left to those that lost the most, and on a
// tie to the first listed.
pub fn rounded(chances: [Fraction]) -> List<Int> {
  scaled = chances.map(chance => chance.times(whole(256)))
  floors = scaled.map(part => quotient(part.top, part.bottom).to_int() else panic("it's small"))
  losses = List.filled_by(chances.size, i => scaled[i].minus(whole(floors[i])))
  List.filled_by(chances.size, i => {
    ahead = losses.count(loss => loss.compare(losses[i]) > 0)
      + losses[..i].count(loss => loss == losses[i])
    floors[i] + Int(ahead < 256 - floors.sum())
  })
}

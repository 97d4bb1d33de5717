// A plain version of the solver, written from README.md. It searches forward from a position, with
// its own copy of the rules and its own way to solve a matrix, and numbers nothing.
import ./duel { Action, Duel, Player, Position }

pub fn legal(duel: Duel, player: Player) -> List<Int> {
  List.filled_by(duel.actions.size, id => id).filter(id => {
    cost = duel.actions[id].cost
    is_lacked = (duel.fighters[player.fighter].lacks >> id) % 2 == 1
    not is_lacked and cost.stamina <= player.stamina and cost.snowballs <= player.snowballs
  })
}

fn changed(duel: Duel, player: Player, action: Action, hit: Int) -> Player {
  capacity = duel.fighters[player.fighter].capacity
  Player {
    fighter: player.fighter,
    warmth: max(0, player.warmth - hit),
    stamina: min(capacity.stamina, player.stamina + action.gain.stamina - action.cost.stamina),
    snowballs: min(
      capacity.snowballs,
      player.snowballs + action.gain.snowballs - action.cost.snowballs,
    ),
  }
}

pub fn next(duel: Duel, from: Position, mine: Int, theirs: Int) -> Position {
  Position {
    round: from.round + 1,
    me: changed(duel, from.me, duel.actions[mine], duel.actions[theirs].damage[mine]),
    rival: changed(duel, from.rival, duel.actions[theirs], duel.actions[mine].damage[theirs]),
  }
}

pub fn final_score(duel: Duel, at: Position) -> F64? {
  if at.round <= duel.rounds and at.me.warmth > 0 and at.rival.warmth > 0 { return none }
  F64((at.me.warmth - at.rival.warmth).sign())
}

// What a player gets who follows these weights, if the rival always makes the best reply.
pub fn secured(
  duel: Duel,
  at: Position,
  weights: Map<Position, List<Int>>,
  edit known: Map<Position, F64>,
) -> F64 {
  if (final_score(duel, at) else known.get(at)) is some(score) { return score }
  var least = 1.0
  for theirs in legal(duel, at.rival) {
    var total = 0.0
    for mine, weight in weights[at] {
      if weight == 0 { continue }
      total += F64(weight) / 256.0
        * secured(duel, next(duel, at, mine, theirs), weights, edit known)
    }

    least = min(least, total)
  }

  known[at] = least
  least
}

// What `--least` makes of a mix's weights.
pub fn trimmed(weights: [Int], least: Int) -> List<Int> {
  ids = List.filled_by(weights.size, id => id)
  kept = weights.map(weight => if weight < least { 0 } else { weight })
  total = kept.sum()
  if total == 0 {
    heaviest = ids.sorted_by(id => (-weights[id], id))[0]
    return ids.map(id => if id == heaviest { 256 } else { 0 })
  }

  var grown = kept.map(weight => weight * 256 / total)
  by_loss = ids.sorted_by(id => (-(kept[id] * 256 % total), id))
  for id in by_loss[..256 - grown.sum()] { grown[id] += 1 }
  grown
}

// What a position is worth with perfect play.
pub fn value(duel: Duel, at: Position, edit known: Map<Position, F64>) -> F64 {
  if (final_score(duel, at) else known.get(at)) is some(score) { return score }
  found = matrix_value(payoffs(duel, at, edit known))
  known[at] = found
  found
}

// What a perfect rival gains against these weights, from each position that can come up.
pub fn gains(duel: Duel, weights: Map<Position, List<Int>>) -> Map<Position, F64> {
  var values = Map<Position, F64>(), known = Map<Position, F64>(), found = Map<Position, F64>()
  for at in reachable(duel) {
    found[at] = value(duel, at, edit values) - secured(duel, at, weights, edit known)
  }

  found
}

// A row for each of the player's legal actions, and a column for each of the rival's.
pub fn payoffs(duel: Duel, at: Position, edit known: Map<Position, F64>) -> List<List<F64>> {
  legal(duel, at.me).map(mine => {
    legal(duel, at.rival).map(theirs => value(duel, next(duel, at, mine, theirs), edit known))
  })
}

// The textbook simplex method, on a full tableau, with Bland's rule.
pub fn matrix_value(rows: [List<F64>]) -> F64 {
  (height, width) = (rows.size, rows[0].size + rows.size)
  var tableau = List.filled_by(height, i => {
    rows[i].map(cell => cell + 2.0) + List.filled_by(height, k => F64(Int(k == i))) + [1.0]
  })

  tableau.push(List.filled_by(width + 1, j => F64(-Int(j < width - height))))
  var basis = List.filled_by(height, i => width - height + i)
  while tableau[height][..width].find_where(cost => cost < -1e-11) is some(column) {
    row = List
        .filled_by(height, i => i)
        .filter(i => tableau[i][column] > 1e-9)
        .min_by(i => (tableau[i][width] / tableau[i][column], basis[i]))
      else panic("it's bounded")
    pivot_row = tableau[row].map(entry => entry / tableau[row][column])
    for edit entries in tableau {
      factor = entries[column]
      for j, edit entry in entries { entry -= factor * pivot_row[j] }
    }

    tableau[row] = pivot_row
    basis[row] = column
  }

  1.0 / tableau[height][width] - 2.0
}

// Every position that can come up before the duel is over, as each side sees it.
pub fn reachable(duel: Duel) -> Set<Position> {
  var found = Set<Position>()
  var waiting = List.filled_by(duel.fighters.size, fighter => duel.start(fighter))
  while waiting.pop() is some(at) {
    if final_score(duel, at) is not none or found.has(at) { continue }
    found.add(at)
    for mine in legal(duel, at.me) {
      for theirs in legal(duel, at.rival) { waiting.push(next(duel, at, mine, theirs)) }
    }
  }

  found
}

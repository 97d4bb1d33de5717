// Gives every position of a duel that isn't over a number, from 0 up and with no gaps.
//
// A pair of fighters has a number within its round, and the rounds run from last to first, which is
// the order they're solved in.
import ./duel { Duel, Position, Positive, Profile, Side, max_sides }
import ./mix { ActionId }
import ./shapes { FighterId, Shapes, combinations, max_fighters }

// The solver works in memory. This and `max_fighters` keep it to about 3 GB.
pub const max_positions = 250_000_000

// A position within its round: the side that sees it, that side's fighter, and the rival.
pub data Pair { side: Side, me: FighterId, rival: FighterId }

pub type PairId = Int where 0 <= it < max_fighters * max_fighters

pub type TooLarge = fighters(Side, Int) | positions(Int)

pub type Numbering {
  pub readonly rounds: Positive,
  pub readonly side_count: Int where 1 <= it <= max_sides,
  // A lone side is here twice, so a side's rival is always at `1 - side`.
  pub readonly shapes: [Shapes; max_sides],
}
  claim @shapes[0].side == 0
  claim if @side_count == 1 { @shapes[1] == @shapes[0] } else { @shapes[1].side == 1 }

pub spec fn Numbering.is_for(self, duel: Duel) -> Bool {
  @rounds == duel.rounds
    and @side_count == duel.sides.size
    and @shapes[0].is_for(duel.sides[0])
    and @shapes[1].is_for(duel.sides[@side_count - 1])
}

spec fn shape_count(profile: Profile) -> Int {
  profile.warmth * (profile.capacity.stamina + 1) * (profile.capacity.snowballs + 1)
}

pub fn Numbering.new(duel: Duel) -> Numbering {
  claim if succeeds { result.is_for(duel) }

  spec first = shape_count(duel.sides[0])
  spec second = shape_count(duel.sides[duel.sides.size - 1])
  claim succeeds
    == (max(first, second) <= 4096
      and duel.sides.size * duel.rounds * first * second <= 250_000_000)

  numbers = Numbering {
    rounds: duel.rounds,
    side_count: duel.sides.size,
    shapes: [shapes_of(duel, 0), shapes_of(duel, duel.rival_side(0))],
  }

  if numbers.position_count() > max_positions { fail TooLarge.positions(numbers.position_count()) }
  numbers
}

fn shapes_of(duel: Duel, side: Side) -> Shapes {
  Shapes.of(duel.sides[side], side)
    else fail TooLarge.fighters(side, combinations(duel.sides[side]))
}

pub fn Numbering.pair_count(self) -> Size { @side_count * @shapes[0].count * @shapes[1].count }

pub fn Numbering.position_count(self) -> Size { @rounds * @pair_count() }

pub fn Numbering.has(self, position: Position) -> Bool {
  side = position.me.side
  1 <= position.round <= @rounds
    and @shapes[side].has(position.me)
    and @shapes[1 - side].has(position.rival)
}

pub spec fn Numbering.has_pair(self, pair: Pair) -> Bool {
  pair.side < @side_count
    and pair.me < @shapes[pair.side].count
    and pair.rival < @shapes[1 - pair.side].count
}

// The same pair, as the other player sees it.
pub inline fn Numbering.mirrored(self, pair: Pair) -> Pair {
  Pair { side: @side_count - 1 - pair.side, me: pair.rival, rival: pair.me }
}

// A position is next to its mirror image, which the same payoff matrix solves. With two sides,
// pairs go by the first side's fighter, then by the second's, and then by the side that sees them.
pub inline fn Numbering.pair_id(self, pair: Pair) -> Size {
  Pair { side, me, rival } = pair
  if @side_count == 1 { return shell_pair_id(me, rival) }
  (first, second) = if side == 0 { (me, rival) } else { (rival, me) }
  2 * (first * @shapes[1].count + second) + side
}

pub fn Numbering.pair(self, id: Size) -> Pair {
  require id < @pair_count()
  claim @has_pair(result) and @pair_id(result) == id

  if @side_count == 1 {
    (me, rival) = shell_pair(id)
    return Pair { side: 0, me, rival }
  }

  (first, second) = (id / 2 / @shapes[1].count, id / 2 % @shapes[1].count)
  pair = Pair { side: 0, me: first, rival: second }
  if id % 2 == 0 { pair } else { @mirrored(pair) }
}

// With one side, pairs are numbered in shells. Shell n has those whose higher fighter is n, in the
// order (n, 0), (0, n), (n, 1), (1, n) … (n, n), and starts at n². So each shell is a run that one
// thread can fill.
pub inline fn shell_pair_id(me: FighterId, rival: FighterId) -> PairId {
  shell = max(me, rival)
  shell * shell + 2 * min(me, rival) + Int(me < rival)
}

pub fn shell_pair(id: PairId) -> (FighterId, FighterId) {
  claim shell_pair_id(result.0, result.1) == id

  shell = id.isqrt()
  offset = id - shell * shell
  if offset % 2 == 0 { (shell, offset / 2) } else { (offset / 2, shell) }
}

// Puts a side's positions in the order that they'd have in a duel without fighters. Unlike the
// order of their numbers, it doesn't depend on which fighter is listed first.
pub inline fn rank(round: Int, pair: Pair) -> Int {
  shell_pair_id(pair.me, pair.rival) - round * max_fighters * max_fighters
}

pub fn Numbering.pair_of(self, position: Position) -> Pair {
  side = position.me.side
  Pair {
    side,
    me: @shapes[side].fighter_id(position.me),
    rival: @shapes[1 - side].fighter_id(position.rival),
  }
}

pub fn Numbering.position_in(self, round: Int, pair: Pair) -> Position {
  Pair { side, me, rival } = pair
  Position { round, me: @shapes[side].fighter(me), rival: @shapes[1 - side].fighter(rival) }
}

pub fn Numbering.number(self, position: Position) -> Size {
  require @has(position)
  claim result < @position_count()
  claim @position(result) == position

  pair = @pair_of(position)
  proof a_pair_has_its_place(self, position.round, pair)
  (@rounds - position.round) * @pair_count() + @pair_id(pair)
}

pub fn Numbering.position(self, number: Size) -> Position {
  @position_in(@rounds - number / @pair_count(), @pair(number % @pair_count()))
}

pub proof fn no_number_is_unused(numbering: Numbering, number: Size) {
  require number < numbering.position_count()
  claim numbering.has(numbering.position(number))
  claim numbering.number(numbering.position(number)) == number

  Pair { side, me, rival } = numbering.pair(number % numbering.pair_count())
  shapes.no_id_is_unused(numbering.shapes[side], me)
  shapes.no_id_is_unused(numbering.shapes[1 - side], rival)
}

// With the next lemma, this says that every position that can come up has a number.
pub proof fn the_start_has_a_number(numbering: Numbering, duel: Duel, side: Side) {
  require numbering.is_for(duel) and side < duel.sides.size
  claim numbering.has(duel.start(side))
}

pub proof fn play_stays_within_the_numbers(
  numbering: Numbering,
  duel: Duel,
  position: Position,
  mine: ActionId,
  theirs: ActionId,
) {
  require numbering.is_for(duel) and numbering.has(position)
  require duel.is_legal(position.me, mine) and duel.is_legal(position.rival, theirs)

  spec next = duel.advance(position, mine, theirs)
  claim numbering.has(next) == (duel.outcome(next) is none)
}

// The number of a round's first position.
pub spec fn Numbering.round_start(self, round: Int) -> Int { (@rounds - round) * @pair_count() }

pub proof fn a_pair_has_its_place(numbering: Numbering, round: Positive, pair: Pair) {
  spec mine = numbering.shapes[pair.side]
  spec theirs = numbering.shapes[1 - pair.side]

  require round <= numbering.rounds and numbering.has_pair(pair)

  spec number = numbering.round_start(round) + numbering.pair_id(pair)
  claim 0 <= number < numbering.position_count()
  claim numbering.position(number)
    == Position { round, me: mine.fighter(pair.me), rival: theirs.fighter(pair.rival) }

  pairs_read_back(numbering, pair)
}

pub proof fn pairs_read_back(numbering: Numbering, pair: Pair) {
  require numbering.has_pair(pair)
  claim numbering.pair_id(pair) < numbering.pair_count()
  claim numbering.pair(numbering.pair_id(pair)) == pair

  shell_pairs_read_back(pair.me, pair.rival)
}

proof fn shell_pairs_read_back(me: FighterId, rival: FighterId) {
  claim shell_pair(shell_pair_id(me, rival)) == (me, rival)
}

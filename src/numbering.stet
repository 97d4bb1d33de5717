// Gives every position of a duel that isn't over a number, from 0 up and with no gaps.
//
// A pair of combinations has a number within its round, and the rounds run from last to first,
// which is the order they're solved in.
import ./combinations { CombinationId, Combinations, count_of, max_combinations, no_id_is_unused }
import ./duel { Duel, Fighter, FighterId, Position, Positive, max_fighters }
import ./mix { ActionId }

// The solver works in memory. This and `max_combinations` keep it to about 3 GB.
pub const max_positions = 250_000_000

// A position within its round: the fighter that sees it, its combination, and the rival's.
pub data Pair { fighter: FighterId, me: CombinationId, rival: CombinationId }

pub type PairId = Int where 0 <= it < max_combinations * max_combinations

pub type TooLarge = combinations(FighterId, Int) | positions(Int)

pub type Numbering {
  pub readonly rounds: Positive,
  pub readonly fighter_count: Int where 1 <= it <= max_fighters,
  // A lone fighter is here twice, so a fighter's rival is always at `1 - fighter`.
  pub readonly combinations: [Combinations; max_fighters],
}
  claim @combinations[0].fighter == 0
  claim if @fighter_count == 1 {
    @combinations[1] == @combinations[0]
  } else {
    @combinations[1].fighter == 1
  }

pub spec fn Numbering.is_for(self, duel: Duel) -> Bool {
  @rounds == duel.rounds
    and @fighter_count == duel.fighters.size
    and @combinations[0].is_for(duel.fighters[0])
    and @combinations[1].is_for(duel.fighters[@fighter_count - 1])
}

spec fn combination_count(fighter: Fighter) -> Int {
  fighter.warmth * (fighter.capacity.stamina + 1) * (fighter.capacity.snowballs + 1)
}

pub fn Numbering.new(duel: Duel) -> Numbering {
  claim if succeeds { result.is_for(duel) }

  spec first = combination_count(duel.fighters[0])
  spec second = combination_count(duel.fighters[duel.fighters.size - 1])
  claim succeeds
    == (max(first, second) <= 4096
      and duel.fighters.size * duel.rounds * first * second <= 250_000_000)

  numbers = Numbering {
    rounds: duel.rounds,
    fighter_count: duel.fighters.size,
    combinations: [combinations_of(duel, 0), combinations_of(duel, duel.rival_of(0))],
  }

  if numbers.position_count() > max_positions { fail TooLarge.positions(numbers.position_count()) }
  numbers
}

fn combinations_of(duel: Duel, fighter: FighterId) -> Combinations {
  Combinations.of(duel.fighters[fighter], fighter)
    else fail TooLarge.combinations(fighter, count_of(duel.fighters[fighter]))
}

pub fn Numbering.pair_count(self) -> Size {
  @fighter_count * @combinations[0].count * @combinations[1].count
}

pub fn Numbering.position_count(self) -> Size { @rounds * @pair_count() }

pub fn Numbering.has(self, position: Position) -> Bool {
  fighter = position.me.fighter
  1 <= position.round <= @rounds
    and @combinations[fighter].has(position.me)
    and @combinations[1 - fighter].has(position.rival)
}

pub spec fn Numbering.has_pair(self, pair: Pair) -> Bool {
  pair.fighter < @fighter_count
    and pair.me < @combinations[pair.fighter].count
    and pair.rival < @combinations[1 - pair.fighter].count
}

// The same pair, as the other player sees it.
pub inline fn Numbering.mirrored(self, pair: Pair) -> Pair {
  Pair { fighter: @fighter_count - 1 - pair.fighter, me: pair.rival, rival: pair.me }
}

// A position is next to its mirror image, which the same payoff matrix solves. With two fighters,
// pairs go by the first fighter's combination, then by the second's, and then by the fighter that
// sees them.
pub inline fn Numbering.pair_id(self, pair: Pair) -> Size {
  Pair { fighter, me, rival } = pair
  if @fighter_count == 1 { return shell_pair_id(me, rival) }
  (first, second) = if fighter == 0 { (me, rival) } else { (rival, me) }
  2 * (first * @combinations[1].count + second) + fighter
}

pub fn Numbering.pair(self, id: Size) -> Pair {
  require id < @pair_count()
  claim @has_pair(result) and @pair_id(result) == id

  if @fighter_count == 1 {
    (me, rival) = shell_pair(id)
    return Pair { fighter: 0, me, rival }
  }

  (first, second) = (id / 2 / @combinations[1].count, id / 2 % @combinations[1].count)
  pair = Pair { fighter: 0, me: first, rival: second }
  if id % 2 == 0 { pair } else { @mirrored(pair) }
}

// With one fighter, pairs are numbered in shells. Shell n has those whose higher combination is n,
// in the order (n, 0), (0, n), (n, 1), (1, n) … (n, n), and starts at n².
pub inline fn shell_pair_id(me: CombinationId, rival: CombinationId) -> PairId {
  shell = max(me, rival)
  shell * shell + 2 * min(me, rival) + Int(me < rival)
}

pub fn shell_pair(id: PairId) -> (CombinationId, CombinationId) {
  claim shell_pair_id(result.0, result.1) == id

  shell = id.isqrt()
  offset = id - shell * shell
  if offset % 2 == 0 { (shell, offset / 2) } else { (offset / 2, shell) }
}

// Puts a fighter's positions in the order that they'd have in a duel without fighters. Unlike the
// order of their numbers, it doesn't depend on which fighter is listed first.
pub inline fn rank(round: Int, pair: Pair) -> Int {
  shell_pair_id(pair.me, pair.rival) - round * max_combinations * max_combinations
}

pub fn Numbering.pair_of(self, position: Position) -> Pair {
  fighter = position.me.fighter
  Pair {
    fighter,
    me: @combinations[fighter].id_of(position.me),
    rival: @combinations[1 - fighter].id_of(position.rival),
  }
}

pub fn Numbering.position_in(self, round: Int, pair: Pair) -> Position {
  Pair { fighter, me, rival } = pair
  Position {
    round,
    me: @combinations[fighter].player(me),
    rival: @combinations[1 - fighter].player(rival),
  }
}

pub fn Numbering.number(self, position: Position) -> Size {
  require @has(position)
  claim result < @position_count()
  claim @position(result) == position

  pair = @pair_of(position)
  proof a_pair_has_its_place(self, position.round, pair)
  (@rounds - position.round) * @pair_count() + @pair_id(pair)
}

pub fn Numbering.position(self, number: Size) -> Position {
  @position_in(@rounds - number / @pair_count(), @pair(number % @pair_count()))
}

pub proof fn no_number_is_unused(numbering: Numbering, number: Size) {
  require number < numbering.position_count()
  claim numbering.has(numbering.position(number))
  claim numbering.number(numbering.position(number)) == number

  Pair { fighter, me, rival } = numbering.pair(number % numbering.pair_count())
  no_id_is_unused(numbering.combinations[fighter], me)
  no_id_is_unused(numbering.combinations[1 - fighter], rival)
}

// With the next lemma, this says that every position that can come up has a number.
pub proof fn the_start_has_a_number(numbering: Numbering, duel: Duel, fighter: FighterId) {
  require numbering.is_for(duel) and fighter < duel.fighters.size
  claim numbering.has(duel.start(fighter))
}

pub proof fn play_stays_within_the_numbers(
  numbering: Numbering,
  duel: Duel,
  position: Position,
  mine: ActionId,
  theirs: ActionId,
) {
  require numbering.is_for(duel) and numbering.has(position)
  require duel.is_legal(position.me, mine) and duel.is_legal(position.rival, theirs)

  spec next = duel.advance(position, mine, theirs)
  claim numbering.has(next) == (duel.outcome(next) is none)
}

// The number of a round's first position.
pub spec fn Numbering.round_start(self, round: Int) -> Int { (@rounds - round) * @pair_count() }

pub proof fn a_pair_has_its_place(numbering: Numbering, round: Positive, pair: Pair) {
  spec mine = numbering.combinations[pair.fighter]
  spec theirs = numbering.combinations[1 - pair.fighter]

  require round <= numbering.rounds and numbering.has_pair(pair)

  spec number = numbering.round_start(round) + numbering.pair_id(pair)
  claim 0 <= number < numbering.position_count()
  claim numbering.position(number)
    == Position { round, me: mine.player(pair.me), rival: theirs.player(pair.rival) }

  pairs_read_back(numbering, pair)
}

pub proof fn pairs_read_back(numbering: Numbering, pair: Pair) {
  require numbering.has_pair(pair)
  claim numbering.pair_id(pair) < numbering.pair_count()
  claim numbering.pair(numbering.pair_id(pair)) == pair

  shell_pairs_read_back(pair.me, pair.rival)
}

proof fn shell_pairs_read_back(me: CombinationId, rival: CombinationId) {
  claim shell_pair(shell_pair_id(me, rival)) == (me, rival)
}

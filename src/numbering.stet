// Gives every position of a duel that isn't over a number, from 0 up and with no gaps.
//
// Fighters are numbered by warmth, then stamina, then snowballs. A pair of fighters has a number
// within its round, and the rounds run from last to first, which is the order they're solved in.
import ./duel { Duel, Fighter, Position, Positive }
import ./mix { ActionId }

// The solver works in memory, and these keep it to about 2.5 GB.
pub const max_fighters = 4096
pub const max_positions = 250_000_000

pub type FighterId = Int where 0 <= it < max_fighters
pub type PairId = Int where 0 <= it < max_fighters * max_fighters
type Count = Int where 1 <= it <= max_fighters

pub type TooLarge = fighters(Int) | positions(Int)

pub type Numbering {
  pub readonly rounds: Positive,
  pub readonly warmth_levels: Count,
  pub readonly stamina_levels: Count,
  pub readonly snowball_levels: Count,
  // How much a fighter's number falls with each point of warmth that they lose.
  pub readonly warmth_step: Count,
  pub readonly fighter_count: Count,
}
  claim @warmth_step == @stamina_levels * @snowball_levels
  claim @fighter_count == @warmth_levels * @warmth_step

pub spec fn Numbering.is_for(self, duel: Duel) -> Bool {
  @rounds == duel.rounds
    and @warmth_levels == duel.sides[0].warmth
    and @stamina_levels == duel.sides[0].capacity.stamina + 1
    and @snowball_levels == duel.sides[0].capacity.snowballs + 1
}

pub fn Numbering.new(duel: Duel) -> Numbering {
  claim if succeeds { result.is_for(duel) }

  spec fighters = duel.sides[0].warmth * (duel.sides[0].capacity.stamina + 1)
    * (duel.sides[0].capacity.snowballs + 1)
  claim succeeds == (fighters <= 4096 and duel.rounds * fighters * fighters <= 250_000_000)

  stamina_levels = duel.sides[0].capacity.stamina + 1
  snowball_levels = duel.sides[0].capacity.snowballs + 1
  warmth_step = stamina_levels * snowball_levels
  fighter_count = duel.sides[0].warmth * warmth_step
  if fighter_count > max_fighters { fail TooLarge.fighters(fighter_count) }
  position_count = duel.rounds * fighter_count * fighter_count
  if position_count > max_positions { fail TooLarge.positions(position_count) }

  Numbering {
    rounds: duel.rounds,
    warmth_levels: duel.sides[0].warmth,
    stamina_levels,
    snowball_levels,
    warmth_step,
    fighter_count,
  }
}

pub fn Numbering.pair_count(self) -> Size { @fighter_count * @fighter_count }

pub fn Numbering.position_count(self) -> Size { @rounds * @pair_count() }

pub fn Numbering.has_fighter(self, fighter: Fighter) -> Bool {
  1 <= fighter.warmth <= @warmth_levels
    and fighter.stamina < @stamina_levels
    and fighter.snowballs < @snowball_levels
}

pub fn Numbering.has(self, position: Position) -> Bool {
  1 <= position.round <= @rounds and @has_fighter(position.me) and @has_fighter(position.rival)
}

pub fn Numbering.fighter_id(self, fighter: Fighter) -> FighterId {
  require @has_fighter(fighter)
  claim result < @fighter_count
  claim @fighter(result) == fighter

  (fighter.warmth - 1) * @warmth_step + fighter.stamina * @snowball_levels + fighter.snowballs
}

pub fn Numbering.fighter(self, id: FighterId) -> Fighter {
  supplies = id % @warmth_step
  Fighter {
    warmth: id / @warmth_step + 1,
    stamina: supplies / @snowball_levels,
    snowballs: supplies % @snowball_levels,
  }
}

// Pairs are numbered in shells. Shell n has those whose higher fighter is n, in the order (n, 0),
// (0, n), (n, 1), (1, n) … (n, n), and starts at n². So a position is next to its mirror image,
// which the same payoff matrix solves, and each shell is a run that one thread can fill.
pub inline fn pair_id(me: FighterId, rival: FighterId) -> PairId {
  shell = max(me, rival)
  shell * shell + 2 * min(me, rival) + Int(me < rival)
}

pub fn pair(id: PairId) -> (FighterId, FighterId) {
  claim pair_id(result.0, result.1) == id

  shell = id.isqrt()
  offset = id - shell * shell
  if offset % 2 == 0 { (shell, offset / 2) } else { (offset / 2, shell) }
}

pub fn Numbering.number(self, position: Position) -> Size {
  require @has(position)
  claim result < @position_count()
  claim @position(result) == position

  me = @fighter_id(position.me)
  rival = @fighter_id(position.rival)
  number = (@rounds - position.round) * @pair_count() + pair_id(me, rival)
  prove pair_id(me, rival) < @pair_count()
  proof pairs_read_back(me, rival)
  number
}

pub fn Numbering.position(self, number: Size) -> Position {
  (me, rival) = pair(number % @pair_count())
  Position { round: @rounds - number / @pair_count(), me: @fighter(me), rival: @fighter(rival) }
}

pub proof fn no_number_is_unused(numbering: Numbering, number: Size) {
  require number < numbering.position_count()
  claim numbering.has(numbering.position(number))
  claim numbering.number(numbering.position(number)) == number
}

// With the next lemma, this says that every position that can come up has a number.
pub proof fn the_start_has_a_number(numbering: Numbering, duel: Duel) {
  require numbering.is_for(duel)
  claim numbering.has(duel.start(0))
}

pub proof fn play_stays_within_the_numbers(
  numbering: Numbering,
  duel: Duel,
  position: Position,
  mine: ActionId,
  theirs: ActionId,
) {
  require numbering.is_for(duel) and numbering.has(position)
  require duel.is_legal(position.me, mine) and duel.is_legal(position.rival, theirs)

  spec next = duel.advance(position, mine, theirs)
  claim numbering.has(next) == (duel.outcome(next) is none)
}

// The number of a round's first position.
pub spec fn Numbering.round_start(self, round: Int) -> Int { (@rounds - round) * @pair_count() }

pub proof fn a_pair_has_its_place(
  numbering: Numbering,
  round: Positive,
  me: FighterId,
  rival: FighterId,
) {
  require round <= numbering.rounds and max(me, rival) < numbering.fighter_count

  spec number = numbering.round_start(round) + pair_id(me, rival)
  claim 0 <= number < numbering.position_count()
  claim numbering.position(number)
    == Position { round, me: numbering.fighter(me), rival: numbering.fighter(rival) }

  prove pair_id(me, rival) < numbering.pair_count()
  pairs_read_back(me, rival)
}

proof fn pairs_read_back(me: FighterId, rival: FighterId) {
  claim pair(pair_id(me, rival)) == (me, rival)
}

// Numbers the combinations that one fighter can have: by warmth, then stamina, then snowballs.
import ./duel { Fighter, FighterId, Player }

pub const max_combinations = 4096

pub type CombinationId = Int where 0 <= it < max_combinations
pub type Count = Int where 1 <= it <= max_combinations

pub type Combinations {
  pub readonly fighter: FighterId,
  pub readonly warmth_levels: Count,
  pub readonly stamina_levels: Count,
  pub readonly snowball_levels: Count,
  // How much a combination's number falls with each point of warmth that's lost.
  pub readonly warmth_step: Count,
  pub readonly count: Count,
}
  claim @warmth_step == @stamina_levels * @snowball_levels
  claim @count == @warmth_levels * @warmth_step

pub spec fn Combinations.is_for(self, fighter: Fighter) -> Bool {
  @warmth_levels == fighter.warmth
    and @stamina_levels == fighter.capacity.stamina + 1
    and @snowball_levels == fighter.capacity.snowballs + 1
}

pub fn count_of(fighter: Fighter) -> Int {
  fighter.warmth * (fighter.capacity.stamina + 1) * (fighter.capacity.snowballs + 1)
}

// Returns none if there are too many.
pub fn Combinations.of(fighter: Fighter, id: FighterId) -> Combinations? {
  claim (result is not none) == (count_of(fighter) <= 4096)
  claim if result is some(combinations) {
    combinations.is_for(fighter)
      and combinations.fighter == id
      and combinations.count == count_of(fighter)
  }

  count = try Count.of(count_of(fighter))
  stamina_levels = fighter.capacity.stamina + 1
  snowball_levels = fighter.capacity.snowballs + 1
  Combinations {
    fighter: id,
    warmth_levels: fighter.warmth,
    stamina_levels,
    snowball_levels,
    warmth_step: stamina_levels * snowball_levels,
    count,
  }
}

pub fn Combinations.has(self, player: Player) -> Bool {
  player.fighter == @fighter
    and 1 <= player.warmth <= @warmth_levels
    and player.stamina < @stamina_levels
    and player.snowballs < @snowball_levels
}

pub fn Combinations.id_of(self, player: Player) -> CombinationId {
  require @has(player)
  claim result < @count
  claim @player(result) == player

  (player.warmth - 1) * @warmth_step + player.stamina * @snowball_levels + player.snowballs
}

pub fn Combinations.player(self, id: CombinationId) -> Player {
  supplies = id % @warmth_step
  Player {
    fighter: @fighter,
    warmth: id / @warmth_step + 1,
    stamina: supplies / @snowball_levels,
    snowballs: supplies % @snowball_levels,
  }
}

pub proof fn no_id_is_unused(combinations: Combinations, id: CombinationId) {
  require id < combinations.count
  claim combinations.has(combinations.player(id))
    and combinations.id_of(combinations.player(id)) == id
}

// Numbers the combinations that one side can have: by warmth, then stamina, then snowballs.
import ./duel { Player, Profile, Side }

pub const max_combinations = 4096

pub type CombinationId = Int where 0 <= it < max_combinations
pub type Count = Int where 1 <= it <= max_combinations

pub type Combinations {
  pub readonly side: Side,
  pub readonly warmth_levels: Count,
  pub readonly stamina_levels: Count,
  pub readonly snowball_levels: Count,
  // How much a combination's number falls with each point of warmth that's lost.
  pub readonly warmth_step: Count,
  pub readonly count: Count,
}
  claim @warmth_step == @stamina_levels * @snowball_levels
  claim @count == @warmth_levels * @warmth_step

pub spec fn Combinations.is_for(self, profile: Profile) -> Bool {
  @warmth_levels == profile.warmth
    and @stamina_levels == profile.capacity.stamina + 1
    and @snowball_levels == profile.capacity.snowballs + 1
}

pub fn count_of(profile: Profile) -> Int {
  profile.warmth * (profile.capacity.stamina + 1) * (profile.capacity.snowballs + 1)
}

// Returns none if there are too many.
pub fn Combinations.of(profile: Profile, side: Side) -> Combinations? {
  claim (result is not none) == (count_of(profile) <= 4096)
  claim if result is some(combinations) {
    combinations.is_for(profile)
      and combinations.side == side
      and combinations.count == count_of(profile)
  }

  count = try Count.of(count_of(profile))
  stamina_levels = profile.capacity.stamina + 1
  snowball_levels = profile.capacity.snowballs + 1
  Combinations {
    side,
    warmth_levels: profile.warmth,
    stamina_levels,
    snowball_levels,
    warmth_step: stamina_levels * snowball_levels,
    count,
  }
}

pub fn Combinations.has(self, player: Player) -> Bool {
  player.side == @side
    and 1 <= player.warmth <= @warmth_levels
    and player.stamina < @stamina_levels
    and player.snowballs < @snowball_levels
}

pub fn Combinations.id_of(self, player: Player) -> CombinationId {
  require @has(player)
  claim result < @count
  claim @player(result) == player

  (player.warmth - 1) * @warmth_step + player.stamina * @snowball_levels + player.snowballs
}

pub fn Combinations.player(self, id: CombinationId) -> Player {
  supplies = id % @warmth_step
  Player {
    side: @side,
    warmth: id / @warmth_step + 1,
    stamina: supplies / @snowball_levels,
    snowballs: supplies % @snowball_levels,
  }
}

pub proof fn no_id_is_unused(combinations: Combinations, id: CombinationId) {
  require id < combinations.count
  claim combinations.has(combinations.player(id))
    and combinations.id_of(combinations.player(id)) == id
}

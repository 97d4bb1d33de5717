// Numbers the shapes that one side's fighter can be in: by warmth, then stamina, then snowballs.
import ./duel { Fighter, Profile, Side }

pub const max_fighters = 4096

pub type FighterId = Int where 0 <= it < max_fighters
pub type Count = Int where 1 <= it <= max_fighters

pub type Shapes {
  pub readonly side: Side,
  pub readonly warmth_levels: Count,
  pub readonly stamina_levels: Count,
  pub readonly snowball_levels: Count,
  // How much a fighter's number falls with each point of warmth that they lose.
  pub readonly warmth_step: Count,
  pub readonly count: Count,
}
  claim @warmth_step == @stamina_levels * @snowball_levels
  claim @count == @warmth_levels * @warmth_step

pub spec fn Shapes.is_for(self, profile: Profile) -> Bool {
  @warmth_levels == profile.warmth
    and @stamina_levels == profile.capacity.stamina + 1
    and @snowball_levels == profile.capacity.snowballs + 1
}

pub fn combinations(profile: Profile) -> Int {
  profile.warmth * (profile.capacity.stamina + 1) * (profile.capacity.snowballs + 1)
}

// Returns none if there are too many.
pub fn Shapes.of(profile: Profile, side: Side) -> Shapes? {
  claim (result is not none) == (combinations(profile) <= 4096)
  claim if result is some(shapes) {
    shapes.is_for(profile) and shapes.side == side and shapes.count == combinations(profile)
  }

  count = try Count.of(combinations(profile))
  stamina_levels = profile.capacity.stamina + 1
  snowball_levels = profile.capacity.snowballs + 1
  Shapes {
    side,
    warmth_levels: profile.warmth,
    stamina_levels,
    snowball_levels,
    warmth_step: stamina_levels * snowball_levels,
    count,
  }
}

pub fn Shapes.has(self, fighter: Fighter) -> Bool {
  fighter.side == @side
    and 1 <= fighter.warmth <= @warmth_levels
    and fighter.stamina < @stamina_levels
    and fighter.snowballs < @snowball_levels
}

pub fn Shapes.fighter_id(self, fighter: Fighter) -> FighterId {
  require @has(fighter)
  claim result < @count
  claim @fighter(result) == fighter

  (fighter.warmth - 1) * @warmth_step + fighter.stamina * @snowball_levels + fighter.snowballs
}

pub fn Shapes.fighter(self, id: FighterId) -> Fighter {
  supplies = id % @warmth_step
  Fighter {
    side: @side,
    warmth: id / @warmth_step + 1,
    stamina: supplies / @snowball_levels,
    snowballs: supplies % @snowball_levels,
  }
}

pub proof fn no_id_is_unused(shapes: Shapes, id: FighterId) {
  require id < shapes.count
  claim shapes.has(shapes.fighter(id)) and shapes.fighter_id(shapes.fighter(id)) == id
}

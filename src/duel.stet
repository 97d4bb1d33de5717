// The rules of a duel: what a player may do, what comes of it, and who has won.
import ./mix { ActionId, ActionSet, Mix, max_actions }

pub const max_amount = 65_535

pub type Amount = Int where 0 <= it <= max_amount
pub type Positive = Int where 1 <= it <= max_amount

pub data Supplies { stamina: Amount = 0, snowballs: Amount = 0 }

pub data Action {
  name: Text,
  cost: Supplies = Supplies {},
  gain: Supplies = Supplies {},
  // The warmth that it takes from the other player, for each action that they may have chosen.
  damage: [Amount; max_actions] = [0; max_actions],
}

pub type Actions = List<Action> where 1 <= it.size <= max_actions

// What a player starts with, can hold and can't do. Only a fighter's profile has a name.
pub data Profile {
  name: Text? = none,
  warmth: Positive,
  capacity: Supplies,
  starting_snowballs: Amount,
  lacks: ActionSet = 0,
} where starting_snowballs <= capacity.snowballs

// A duel has a side for each fighter, in the description's order. Without fighters it has just one,
// which both players are on.
pub const max_sides = 2

pub type Side = Int where 0 <= it < max_sides
pub type Sides = List<Profile> where 1 <= it.size <= max_sides

pub data Duel { rounds: Positive, sides: Sides, actions: Actions }

// Who one player is, and the combination that they have now. With no warmth left, they're out.
pub data Player { side: Side = 0, warmth: Amount, stamina: Amount, snowballs: Amount }

pub Player is Shown {
  fn text(self) -> Text {
    "{@warmth} warmth, {@stamina} stamina, {@snowballs.with_noun("snowball")}"
  }
}

// Reads warmth, stamina and snowballs from text such as "3,5,1".
pub fn Player.parse(text: Str, side: Side) -> Player? {
  [warmth, stamina, snowballs] = text.split(',').list() else return none
  Player {
    side,
    warmth: try Amount.of(try warmth.to_int()),
    stamina: try Amount.of(try stamina.to_int()),
    snowballs: try Amount.of(try snowballs.to_int()),
  }
}

// A position as the player who's about to choose sees it. The first round is 1.
pub data Position { round: Int, me: Player, rival: Player }

pub table Outcome | score: Int {
  loss            | -1
  draw            | 0
  win             | 1
}

pub fn Action.is_free(self) -> Bool { @cost == Supplies {} }

// Those of the actions that cost nothing, and that this side doesn't lack.
pub fn Profile.free_actions(self, actions: [Action]) -> ActionSet {
  claim every id in 0..max_actions {
    mix.has(result, id) == (id < actions.size and actions[id].is_free() and not mix.has(@lacks, id))
  }

  var free: ActionSet = 0
  for id in 0..max_actions {
    if id < actions.size and actions[id].is_free() { free |= mix.only(id) }
  }

  free & ~@lacks
}

pub fn Player.can_afford(self, action: Action) -> Bool {
  @stamina >= action.cost.stamina and @snowballs >= action.cost.snowballs
}

// The same position, as the other player sees it.
pub fn Position.mirrored(self) -> Position { Position { round: @round, me: @rival, rival: @me } }

pub fn Duel.has_fighters(self) -> Bool { @sides.size == 2 }

pub fn Duel.name(self, side: Side) -> Str { @sides[side].name else panic("the duel has fighters") }

pub fn Duel.rival_side(self, side: Side) -> Side { @sides.size - 1 - side }

// The first position, as the player on this side sees it.
pub fn Duel.start(self, side: Side) -> Position {
  require side < @sides.size

  Position { round: 1, me: @fresh(side), rival: @fresh(@rival_side(side)) }
}

fn Duel.fresh(self, side: Side) -> Player {
  profile = @sides[side]
  Player {
    side,
    warmth: profile.warmth,
    stamina: profile.capacity.stamina,
    snowballs: profile.starting_snowballs,
  }
}

// Whether there's such an action, and this side doesn't lack it.
pub fn Duel.has_action(self, side: Side, id: ActionId) -> Bool {
  side < @sides.size and id < @actions.size and not mix.has(@sides[side].lacks, id)
}

pub fn Duel.is_legal(self, player: Player, id: ActionId) -> Bool {
  claim result
    == (player.side < @sides.size
      and id < @actions.size
      and not mix.has(@sides[player.side].lacks, id)
      and @actions[id].cost.stamina <= player.stamina
      and @actions[id].cost.snowballs <= player.snowballs)

  @has_action(player.side, id) and player.can_afford(@actions[id])
}

// Finds the action with this name, even if the side lacks it. Or else, of the actions that it has,
// finds the only one whose name starts this way.
pub fn Duel.find_action(self, side: Side, typed: Str) -> ActionId? {
  claim if result is some(id) { id < @actions.size and @actions[id].name.starts_with(typed) }
  claim if result is some(id) { @actions[id].name == typed or @has_action(side, id) }
  claim if any action in @actions { action.name == typed } {
    result is some(id) and @actions[id].name == typed
  }

  if @actions.find_where(action => action.name == typed) is some(id) { return id }
  if typed.is_empty() { return none }

  var found: ActionId? = none
  for id, action in @actions {
    if not (@has_action(side, id) and action.name.starts_with(typed)) { continue }
    if found is not none { return none }
    found = id
  }

  found
}

pub fn Duel.legal_actions(self, player: Player) -> ActionSet {
  claim every id in 0..max_actions { mix.has(result, id) == @is_legal(player, id) }

  var legal: ActionSet = 0
  for id in 0..max_actions {
    if @is_legal(player, id) { legal |= mix.only(id) }
  }

  legal
}

// Whether the mix gives weight only to actions that the player has, and can pay for.
pub spec fn Duel.allows(self, player: Player, chosen: Mix) -> Bool {
  every id in 0..max_actions {
    if chosen.weights[id] > 0 { @is_legal(player, id) }
  }
}

// The player once they've paid for an action and had its gain, of which they keep what fits.
pub fn Duel.after_acting(self, player: Player, action: Action) -> Player {
  require player.can_afford(action)

  stamina = player.stamina - action.cost.stamina + action.gain.stamina
  snowballs = player.snowballs - action.cost.snowballs + action.gain.snowballs
  capacity = @sides[player.side].capacity
  Player {
    ..player,
    stamina: min(stamina, capacity.stamina),
    snowballs: min(snowballs, capacity.snowballs),
  }
}

// Plays one round, in which both actions happen at once.
pub fn Duel.advance(self, position: Position, mine: ActionId, theirs: ActionId) -> Position {
  Position {
    round: position.round + 1,
    me: @after_round(position.me, mine, theirs),
    rival: @after_round(position.rival, theirs, mine),
  }
}

fn Duel.after_round(self, player: Player, own: ActionId, other: ActionId) -> Player {
  warmth = max(player.warmth - @actions[other].damage[own], 0)
  Player { ..@after_acting(player, @actions[own]), warmth }
}

// Returns none while the duel goes on. It ends when someone is out or the rounds are used up, and
// then the warmer player has won.
pub fn Duel.outcome(self, position: Position) -> Outcome? {
  mine = position.me.warmth
  theirs = position.rival.warmth
  if mine > 0 and theirs > 0 and position.round <= @rounds { return none }
  if mine > theirs { :win } else if mine < theirs { :loss } else { :draw }
}

// A round goes the same way whichever player sees it. The solver relies on that to solve a position
// and its mirror image together.
pub proof fn rules_are_fair(duel: Duel, position: Position, mine: ActionId, theirs: ActionId) {
  require duel.is_legal(position.me, mine) and duel.is_legal(position.rival, theirs)
  require position.round <= duel.rounds
  claim duel.advance(position.mirrored(), theirs, mine)
    == duel.advance(position, mine, theirs).mirrored()
}

pub proof fn one_wins_what_the_other_loses(duel: Duel, position: Position) {
  claim duel.outcome(position.mirrored())?.score == duel.outcome(position).map(end => -end.score)
}

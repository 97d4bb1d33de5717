// The rules of a duel: what a player may do, what comes of it, and who has won.
import ./mix { ActionId, ActionSet, Mix, max_actions }

pub const max_amount = 65_535

pub type Amount = Int where 0 <= it <= max_amount
pub type Positive = Int where 1 <= it <= max_amount

pub data Supplies { stamina: Amount = 0, snowballs: Amount = 0 }

pub data Action {
  name: Text,
  cost: Supplies = Supplies {},
  gain: Supplies = Supplies {},
  // The warmth that it takes from the other player, for each action that they may have chosen.
  damage: [Amount; max_actions] = [0; max_actions],
}

pub type Actions = List<Action> where 1 <= it.size <= max_actions

// Such as the giant or the imp: what it starts with, can hold and can't do.
pub data Fighter {
  name: Text? = none,
  warmth: Positive,
  capacity: Supplies,
  starting_snowballs: Amount,
  lacks: ActionSet = 0,
} where starting_snowballs <= capacity.snowballs

// A duel has the two fighters of its description, in order. If that names none, it has a single
// nameless one, and both players are that fighter.
pub const max_fighters = 2

// A fighter's place in that list.
pub type FighterId = Int where 0 <= it < max_fighters
pub type Fighters = List<Fighter> where 1 <= it.size <= max_fighters

pub data Duel { rounds: Positive, fighters: Fighters, actions: Actions }

// Which fighter one player is, and the combination that they have now. With no warmth left, they're
// out.
pub data Player { fighter: FighterId = 0, warmth: Amount, stamina: Amount, snowballs: Amount }

pub Player is Shown {
  fn text(self) -> Text {
    "{@warmth} warmth, {@stamina} stamina, {@snowballs.with_noun("snowball")}"
  }
}

// Reads warmth, stamina and snowballs from text such as "3,5,1".
pub fn Player.parse(text: Str, fighter: FighterId) -> Player? {
  [warmth, stamina, snowballs] = text.split(',').list() else return none
  Player {
    fighter,
    warmth: try Amount.of(try warmth.to_int()),
    stamina: try Amount.of(try stamina.to_int()),
    snowballs: try Amount.of(try snowballs.to_int()),
  }
}

// A position as the player who's about to choose sees it. The first round is 1.
pub data Position { round: Int, me: Player, rival: Player }

pub table Outcome | score: Int {
  loss            | -1
  draw            | 0
  win             | 1
}

pub fn Action.is_free(self) -> Bool { @cost == Supplies {} }

// Those of the actions that cost nothing, and that this fighter doesn't lack.
pub fn Fighter.free_actions(self, actions: [Action]) -> ActionSet {
  claim every id in 0..max_actions {
    mix.has(result, id) == (id < actions.size and actions[id].is_free() and not mix.has(@lacks, id))
  }

  var free: ActionSet = 0
  for id in 0..max_actions {
    if id < actions.size and actions[id].is_free() { free |= mix.only(id) }
  }

  free & ~@lacks
}

pub fn Player.can_afford(self, action: Action) -> Bool {
  @stamina >= action.cost.stamina and @snowballs >= action.cost.snowballs
}

// The same position, as the other player sees it.
pub fn Position.mirrored(self) -> Position { Position { round: @round, me: @rival, rival: @me } }

pub fn Duel.has_two_fighters(self) -> Bool { @fighters.size == 2 }

pub fn Duel.name(self, fighter: FighterId) -> Str {
  @fighters[fighter].name else panic("the duel has fighters")
}

pub fn Duel.rival_of(self, fighter: FighterId) -> FighterId { @fighters.size - 1 - fighter }

// The first position, as this fighter sees it.
pub fn Duel.start(self, fighter: FighterId) -> Position {
  require fighter < @fighters.size

  Position { round: 1, me: @fresh(fighter), rival: @fresh(@rival_of(fighter)) }
}

fn Duel.fresh(self, id: FighterId) -> Player {
  fighter = @fighters[id]
  Player {
    fighter: id,
    warmth: fighter.warmth,
    stamina: fighter.capacity.stamina,
    snowballs: fighter.starting_snowballs,
  }
}

// Whether there's such an action, and this fighter doesn't lack it.
pub fn Duel.has_action(self, fighter: FighterId, id: ActionId) -> Bool {
  fighter < @fighters.size and id < @actions.size and not mix.has(@fighters[fighter].lacks, id)
}

pub fn Duel.is_legal(self, player: Player, id: ActionId) -> Bool {
  claim result
    == (player.fighter < @fighters.size
      and id < @actions.size
      and not mix.has(@fighters[player.fighter].lacks, id)
      and @actions[id].cost.stamina <= player.stamina
      and @actions[id].cost.snowballs <= player.snowballs)

  @has_action(player.fighter, id) and player.can_afford(@actions[id])
}

// Finds the action with this name, even if the fighter lacks it. Or else, of the actions that it
// has, finds the only one whose name starts this way.
pub fn Duel.find_action(self, fighter: FighterId, typed: Str) -> ActionId? {
  claim if result is some(id) { id < @actions.size and @actions[id].name.starts_with(typed) }
  claim if result is some(id) { @actions[id].name == typed or @has_action(fighter, id) }
  claim if any action in @actions { action.name == typed } {
    result is some(id) and @actions[id].name == typed
  }

  if @actions.find_where(action => action.name == typed) is some(id) { return id }
  if typed.is_empty() { return none }

  var found: ActionId? = none
  for id, action in @actions {
    if not (@has_action(fighter, id) and action.name.starts_with(typed)) { continue }
    if found is not none { return none }
    found = id
  }

  found
}

pub fn Duel.legal_actions(self, player: Player) -> ActionSet {
  claim every id in 0..max_actions { mix.has(result, id) == @is_legal(player, id) }

  var legal: ActionSet = 0
  for id in 0..max_actions {
    if @is_legal(player, id) { legal |= mix.only(id) }
  }

  legal
}

// Whether the mix gives weight only to actions that the player has, and can pay for.
pub spec fn Duel.allows(self, player: Player, chosen: Mix) -> Bool {
  every id in 0..max_actions {
    if chosen.weights[id] > 0 { @is_legal(player, id) }
  }
}

// The player once they've paid for an action and had its gain, of which they keep what fits.
pub fn Duel.after_acting(self, player: Player, action: Action) -> Player {
  require player.can_afford(action)

  stamina = player.stamina - action.cost.stamina + action.gain.stamina
  snowballs = player.snowballs - action.cost.snowballs + action.gain.snowballs
  capacity = @fighters[player.fighter].capacity
  Player {
    ..player,
    stamina: min(stamina, capacity.stamina),
    snowballs: min(snowballs, capacity.snowballs),
  }
}

// Plays one round, in which both actions happen at once.
pub fn Duel.advance(self, position: Position, mine: ActionId, theirs: ActionId) -> Position {
  Position {
    round: position.round + 1,
    me: @after_round(position.me, mine, theirs),
    rival: @after_round(position.rival, theirs, mine),
  }
}

fn Duel.after_round(self, player: Player, own: ActionId, other: ActionId) -> Player {
  warmth = max(player.warmth - @actions[other].damage[own], 0)
  Player { ..@after_acting(player, @actions[own]), warmth }
}

// Returns none while the duel goes on. It ends when someone is out or the rounds are used up, and
// then the warmer player has won.
pub fn Duel.outcome(self, position: Position) -> Outcome? {
  mine = position.me.warmth
  theirs = position.rival.warmth
  if mine > 0 and theirs > 0 and position.round <= @rounds { return none }
  if mine > theirs { :win } else if mine < theirs { :loss } else { :draw }
}

// A round goes the same way whichever player sees it. The solver relies on that to solve a position
// and its mirror image together.
pub proof fn rules_are_fair(duel: Duel, position: Position, mine: ActionId, theirs: ActionId) {
  require duel.is_legal(position.me, mine) and duel.is_legal(position.rival, theirs)
  require position.round <= duel.rounds
  claim duel.advance(position.mirrored(), theirs, mine)
    == duel.advance(position, mine, theirs).mirrored()
}

pub proof fn one_wins_what_the_other_loses(duel: Duel, position: Position) {
  claim duel.outcome(position.mirrored())?.score == duel.outcome(position).map(end => -end.score)
}

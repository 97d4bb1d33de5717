// Reads the text in which a designer describes a duel. README.md has the format.
import ./duel { Action, Amount, Duel, Fighter, Supplies, max_amount, max_fighters }
import ./mix { ActionId, ActionSet, max_actions }
import ./wording

// A mistake in a description. It has no line if it's about the whole.
pub data Mistake { line: Int?, message: Text }

table Setting        | least: Amount | is_required: Bool {
  rounds             | 1             | true
  warmth             | 1             | true
  stamina            | 0             | true
  snowballs          | 0             | true
  starting_snowballs | 0             | false
}

type Supply = stamina | snowballs

// A `hits` line. With no target, it's for every action that has no line of its own.
data Hit { line: Int, target: Text?, damage: Amount }

// An action whose hits may name actions that haven't been read yet.
data Draft {
  name: Text,
  costs: Map<Supply, Amount> = Map(),
  gains: Map<Supply, Amount> = Map(),
  hits: List<Hit> = [],
}

// A `lacks` line, whose action may not have been read yet.
data Lack { line: Int, action: Text }

// A fighter's own lines. The nameless fighter of a description that names none has no lines.
data FighterDraft {
  line: Int? = none,
  name: Text? = none,
  settings: Map<Setting, Amount> = Map(),
  lacks: List<Lack> = [],
}

type Reader {
  line: Int = 0,
  settings: Map<Setting, Amount> = Map(),
  drafts: List<Draft> = [],
  fighters: List<FighterDraft> = [],
  // The place of the fighter that the current line is about, if any.
  current_fighter: Size? = none,
}

pub fn decode(file: [u8]) -> Str {
  if file.utf8() is some(text) { return text }
  at = file.split('\n').list().find_where(line => line.utf8() is none)
    else panic("a line break is never inside a character")
  fail Mistake { line: at + 1, message: "this line isn't UTF-8 text" }
}

pub fn parse(text: Str) -> Duel {
  var reader = Reader {}
  for line in text.lines() {
    reader.line += 1
    reader.read(line.cut('#').0.words().list())
  }

  reader.finish()
}

fn Reader.read(edit self, words: [Str]) {
  match words {
    [] => {}
    ["action", name] => @begin_action(name)
    ["fighter", name] => @begin_fighter(name)
    ["rounds" | "costs" | "gains" | "hits", ..] if @current_fighter is not none =>
      fail @mistake("`{words[0]}` can't be one of a fighter's lines")
    ["lacks", action] => @add_lack(action)
    ["costs", number, supply] => @add_cost(@supply(supply), @amount(number))
    ["gains", number, supply] => @add_gain(@supply(supply), @amount(number))
    ["hits", "for", number] => @add_hit(none, @amount(number))
    ["hits", target, "for", number] => @add_hit(target, @amount(number))
    ["action", ..] => fail @mistake("expected `action NAME`")
    ["fighter", ..] => fail @mistake("expected `fighter NAME`")
    ["lacks", ..] => fail @mistake("expected `lacks ACTION`")
    ["costs" | "gains", ..] => fail @mistake("expected a number, and then stamina or snowballs")
    ["hits", ..] => fail @mistake("expected `hits for N` or `hits ACTION for N`")
    [name, ..] => @set(name, words[1..])
  }
}

fn Reader.mistake(self, message: Str) -> Mistake { Mistake { line: @line, message } }

fn Reader.amount(self, word: Str, least: Amount = 0) -> Amount {
  if word.parse_digits(10) is some(number) and least <= number <= max_amount {
    return Amount(number)
  }

  fail @mistake("expected a number from {least} to {max_amount}, but found `{word}`")
}

fn Reader.supply(self, word: Str) -> Supply {
  if word == "snowball" { return :snowballs }
  Supply.from_name(word) else fail @mistake("expected stamina or snowballs, but found `{word}`")
}

fn Reader.set(edit self, name: Str, rest: [Str]) {
  setting = Setting.from_name(name) else fail @mistake("`{name}` isn't a known word")
  [number] = rest else fail @mistake("expected `{name} N`")
  if @current_settings().has(setting) { fail @mistake("{name} is set twice") }
  amount = @amount(number, setting.least)
  @current_settings()[setting] = amount
}

fn Reader.current_settings(self) -> edit Map<Setting, Amount> {
  if @current_fighter is some(at) { @fighters[at].settings } else { @settings }
}

fn Reader.check_spelling(self, name: Str, owner: Str) {
  if not name.bytes.all(byte => byte is 'a'..='z' | '_' | '-') {
    fail @mistake("{owner}'s name can only have the letters a to z, _ and -")
  }
}

fn Reader.begin_fighter(edit self, name: Str) {
  @check_spelling(name, "a fighter")
  if @fighters.any(fighter => fighter.name == name) {
    fail @mistake("there are two fighters named {name}")
  }

  if @fighters.size == max_fighters {
    fail @mistake("a duel has two fighters or none, and this is a third")
  }

  @current_fighter = @fighters.size
  @fighters.push(FighterDraft { line: @line, name })
}

fn Reader.add_lack(edit self, action: Str) {
  at = @current_fighter else fail @mistake("`lacks` has to be one of a fighter's lines")
  if @fighters[at].lacks.any(lack => lack.action == action) {
    fail @mistake("`lacks {action}` is given twice")
  }

  @fighters[at].lacks.push(Lack { line: @line, action })
}

fn Reader.begin_action(edit self, name: Str) {
  @check_spelling(name, "an action")
  if @drafts.any(draft => draft.name == name) {
    fail @mistake("there are two actions named {name}")
  }

  if @drafts.size == max_actions {
    fail @mistake("a duel can have at most {max_actions} actions")
  }

  @current_fighter = none
  @drafts.push(Draft { name })
}

// Returns the place of the action that the current line is about.
fn Reader.current(self) -> Size {
  Size.of(@drafts.size - 1) else fail @mistake("this line has to come after an `action` line")
}

fn Reader.add_cost(edit self, supply: Supply, amount: Amount) {
  at = @current()
  if @drafts[at].costs.has(supply) { fail @mistake("the cost in {supply.name} is given twice") }
  @drafts[at].costs[supply] = amount
}

fn Reader.add_gain(edit self, supply: Supply, amount: Amount) {
  at = @current()
  if @drafts[at].gains.has(supply) { fail @mistake("the gain in {supply.name} is given twice") }
  @drafts[at].gains[supply] = amount
}

fn Reader.add_hit(edit self, take target: Text?, damage: Amount) {
  at = @current()
  if @drafts[at].hits.any(hit => hit.target == target) { fail @mistake("this hit is given twice") }
  @drafts[at].hits.push(Hit { line: @line, target, damage })
}

fn Reader.finish(self) -> Duel {
  if @fighters is [lone] {
    fail Mistake {
      line: lone.line,
      message: "a duel has two fighters or none, and this is the only one",
    }
  }

  nameless = FighterDraft {}
  rounds = @setting(nameless, :rounds)
  var fighters = @fighters.map(draft => @fighter(draft))
  if fighters.is_empty() { fighters.push(@fighter(nameless)) }

  actions = @drafts.map(draft => @action(draft))
  for fighter in fighters {
    if fighter.free_actions(actions) == 0 {
      message = "some action has to cost nothing, or a player may be stuck"
      fail Mistake { line: none, message: wording.about(fighter.name, message) }
    }
  }

  Duel { rounds, fighters, actions }
}

fn Reader.fighter(self, draft: FighterDraft) -> Fighter {
  warmth = @setting(draft, :warmth)
  capacity = Supplies { stamina: @setting(draft, :stamina), snowballs: @setting(draft, :snowballs) }
  starting_snowballs = @setting(draft, :starting_snowballs)
  if starting_snowballs > capacity.snowballs {
    message = "starting_snowballs is more than a player can hold"
    fail Mistake { line: none, message: wording.about(draft.name, message) }
  }

  var lacks: ActionSet = 0
  for lack in draft.lacks { lacks |= mix.only(@action_id(lack.action, lack.line)) }
  Fighter { name: draft.name, warmth, capacity, starting_snowballs, lacks }
}

fn Reader.setting(self, draft: FighterDraft, setting: Setting) -> Amount {
  if (draft.settings.get(setting) else @settings.get(setting)) is some(amount) { return amount }
  if setting.is_required {
    fail Mistake {
      line: draft.line,
      message: wording.about(draft.name, "{setting.name} isn't set"),
    }
  }

  0
}

fn Reader.action(self, draft: Draft) -> Action {
  usual = draft.hits.first_where(hit => hit.target is none)?.damage else 0
  var damage: [Amount; max_actions] = [0; max_actions]
  damage[..@drafts.size].fill(usual)
  for hit in draft.hits {
    target = hit.target else continue
    damage[@action_id(target, hit.line)] = hit.damage
  }

  Action { name: draft.name, cost: supplies(draft.costs), gain: supplies(draft.gains), damage }
}

fn Reader.action_id(self, name: Str, line: Int) -> ActionId {
  @drafts.find_where(draft => draft.name == name)
    else fail Mistake { line, message: "there's no action named `{name}`" }
}

fn supplies(amounts: Map<Supply, Amount>) -> Supplies {
  Supplies { stamina: amounts.get(:stamina) else 0, snowballs: amounts.get(:snowballs) else 0 }
}

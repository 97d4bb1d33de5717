const settings = "rounds 5\nwarmth 3\nstamina 4\nsnowballs 2\n"

test "a description with every kind of line" {
  text = """
    # A comment
    rounds 5
    warmth 3
    stamina 4   # and another
    snowballs 2
    starting_snowballs 1

    action throw
      costs 1 stamina
      costs 1 snowball
      hits pack for 2
      hits for 1
      hits duck for 0
    action duck
      costs 2 stamina
    action pack
      gains 2 snowballs
      gains 1 stamina
    """
  expect parse(text) == Duel {
    rounds: 5,
    fighters: [
      Fighter { warmth: 3, capacity: Supplies { stamina: 4, snowballs: 2 }, starting_snowballs: 1 },
    ],
    actions: [
      Action {
        name: "throw",
        cost: Supplies { stamina: 1, snowballs: 1 },
        damage: [1, 0, 2, 0, 0, 0, 0, 0],
      },
      Action { name: "duck", cost: Supplies { stamina: 2 } },
      Action { name: "pack", gain: Supplies { stamina: 1, snowballs: 2 } },
    ],
  }
}

fn complaint(text: Str) -> Text {
  _ = parse(text) catch mistake {
    return if mistake.line is some(line) { "{line}: {mistake.message}" } else { mistake.message }
  }

  "nothing"
}

test "mistakes in the settings" {
  expect complaint("") == "rounds isn't set"
  expect complaint("\nround 3") == "2: `round` isn't a known word"
  expect complaint("rounds") == "1: expected `rounds N`"
  expect complaint("rounds 0") == "1: expected a number from 1 to 65535, but found `0`"
  expect complaint("warmth 0") == "1: expected a number from 1 to 65535, but found `0`"
  expect complaint("stamina 65536") == "1: expected a number from 0 to 65535, but found `65536`"
  expect complaint("stamina -1") == "1: expected a number from 0 to 65535, but found `-1`"
  expect complaint("rounds 1\r\nrounds 1") == "2: rounds is set twice"
  expect complaint("{settings}starting_snowballs 3\naction rest")
    == "starting_snowballs is more than a player can hold"
}

test "every setting but starting_snowballs has to be given" {
  name = each("rounds", "warmth", "stamina", "snowballs")
  expect complaint(settings.replace(name, "#") + "action rest") == "{name} isn't set"
}

test "mistakes in the actions" {
  stuck = "some action has to cost nothing, or a player may be stuck"
  expect complaint(settings) == stuck
  expect complaint("{settings}action duck\ncosts 1 stamina") == stuck
  expect complaint("hits for 1") == "1: this line has to come after an `action` line"
  expect complaint("action") == "1: expected `action NAME`"
  expect complaint("action Go") == "1: an action's name can only have the letters a to z, _ and -"
  expect complaint("action a\naction a") == "2: there are two actions named a"
  expect complaint("action a\ncosts 1") == "2: expected a number, and then stamina or snowballs"
  expect complaint("action a\ngains 1 hat") == "2: expected stamina or snowballs, but found `hat`"
  expect complaint("action a\ncosts 1 stamina\ncosts 0 stamina")
    == "3: the cost in stamina is given twice"
  expect complaint("action a\ngains 1 snowball\ngains 2 snowballs")
    == "3: the gain in snowballs is given twice"
  expect complaint("action a\nhits 1") == "2: expected `hits for N` or `hits ACTION for N`"
  expect complaint("action a\nhits for 1\nhits for 2") == "3: this hit is given twice"
  expect complaint("{settings}action a\nhits b for 1") == "6: there's no action named `b`"
}

test "a duel has at most eight actions" {
  eight = "abcdefgh".char_list().map(letter => "action {letter}\n").join("")
  expect parse("{settings}{eight}").actions.size == 8
  expect complaint("{eight}action i") == "9: a duel can have at most 8 actions"
}

test "a fighter's own settings come before the shared ones, wherever those are" {
  text = """
    rounds 5
    warmth 3
    action rest
    fighter giant
      warmth 6
      starting_snowballs 2
      lacks duck
      lacks rest
    action duck
    stamina 4
    snowballs 2
    action wait
    fighter duck
      snowballs 1
      stamina 0
      lacks duck
    """
  expect parse(text).fighters == [
    Fighter {
      name: "giant",
      warmth: 6,
      capacity: Supplies { stamina: 4, snowballs: 2 },
      starting_snowballs: 2,
      lacks: 0b011,
    },
    Fighter {
      name: "duck",
      warmth: 3,
      capacity: Supplies { stamina: 0, snowballs: 1 },
      starting_snowballs: 0,
      lacks: 0b010,
    },
  ]
}

test "a shared setting is required only if a fighter leaves it out" {
  own = "warmth 1\nstamina 1\nsnowballs 1\n"
  start = "action rest\nfighter giant\n{own}fighter imp\n"
  expect complaint("rounds 1\n{start}{own}") == "nothing"
  expect complaint("{start}{own}") == "rounds isn't set"
  name = each("warmth", "stamina", "snowballs")
  expect complaint("rounds 1\n{start}{own.replace(name, "#")}") == "7: for imp, {name} isn't set"
}

test "mistakes in naming the fighters" {
  expect complaint(each("fighter", "fighter big giant")) == "1: expected `fighter NAME`"
  expect complaint("fighter Imp") == "1: a fighter's name can only have the letters a to z, _ and -"
  expect complaint("fighter a\nfighter a") == "2: there are two fighters named a"
  expect complaint("fighter a\nfighter b\nfighter c")
    == "3: a duel has two fighters or none, and this is a third"
  expect complaint("{settings}fighter a\naction rest")
    == "5: a duel has two fighters or none, and this is the only one"
}

test "a fighter's lines can't set the rounds, or add to the action before it" {
  line = each("rounds 3", "costs 1 stamina", "gains 1 stamina", "hits for 1", "hits a for 1")
  expect complaint("action a\nfighter imp\n{line}")
    == "3: `{line.cut(' ').0}` can't be one of a fighter's lines"
}

test "other mistakes in a fighter's lines" {
  expect complaint("warmth 1\nfighter a\nwarmth 1\nwarmth 1") == "4: warmth is set twice"
  expect complaint("fighter a\nwarmth 0") == "2: expected a number from 1 to 65535, but found `0`"
  expect complaint("lacks a") == "1: `lacks` has to be one of a fighter's lines"
  expect complaint("fighter a\naction b\nlacks b")
    == "3: `lacks` has to be one of a fighter's lines"
  expect complaint("fighter a\n{each("lacks", "lacks b c")}") == "2: expected `lacks ACTION`"
  expect complaint("fighter a\nlacks b\nlacks b") == "3: `lacks b` is given twice"
  expect complaint("{settings}fighter a\nlacks fly\nfighter b\naction rest")
    == "6: there's no action named `fly`"
}

test "each fighter needs a free action, and room for its starting snowballs" {
  start = "{settings}action rest\naction duck\ncosts 1 stamina\n"
  (line, message) = each(
    ("lacks rest", "some action has to cost nothing, or a player may be stuck"),
    ("starting_snowballs 3", "starting_snowballs is more than a player can hold"),
  )
  expect complaint("{start}fighter giant\n{line}\nfighter imp") == "for giant, {message}"
  expect complaint("{start}fighter giant\nfighter imp\n{line}") == "for imp, {message}"
}

test "shared starting snowballs have to fit each fighter, and not the shared capacity" {
  start = "{settings}starting_snowballs 3\naction rest\nfighter giant\nsnowballs 3\nfighter imp\n"
  expect complaint(start) == "for imp, starting_snowballs is more than a player can hold"
  expect complaint("{start}starting_snowballs 0") == "nothing"
}

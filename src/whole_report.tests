// The whole report that `solve` prints, with and without fighters.
import server/scenarios { CommandResult, run_command }
import ./samples
import ./tool { run_solve, with_tool }

// With a duck for each round, either player can make sure of a draw by ducking alone.
test "solve prints a report" with scenarios {
  with_tool(() => {
    expected = """
      Solved 72 positions, and stored each mix in 2 bytes.
      Of those, 7 can come up in a duel, and the rest of this is about them.

      action  legal in  picked in
      throw          6          6
      duck           7          1
      pack           7          0

      Useless actions: throw, pack
        A perfect player does as well without any one of them. Drop one, and solve again.
        Keep pack, though: it's the only action that costs nothing.

      What a perfect opponent gains from the rounding, if a win is 1 and a loss is -1:
        0.000000 from the start
        0.000000 at most

      """
    expect run_command("solve a -o t") == CommandResult { stdout: expected }
  })
}

// In rock, paper, scissors, thirds round to 86, 85 and 85, so paper gains one duel in 256.
test "the report says what the rounding gives away" with scenarios {
  with_tool(() => {
    expected = """
        0.003906 from the start
        0.003906 at most, from round 1, where
          the table's player has 1 warmth, 0 stamina, 0 snowballs
          the opponent has 1 warmth, 0 stamina, 0 snowballs

      """
    expect run_solve(samples.rock_paper_scissors).stdout.ends_with(expected)
  })
}

// In round 2, with 3 warmth against 1, the perfect mixes are 5/12, 1/6, 5/12 and 5/12, 5/12, 1/6.
// Each of those chances loses two thirds of a 256th.
test "of actions that lose the same in the rounding, the first listed are served" with scenarios {
  written = """
    rounds 3
    warmth 3
    stamina 0
    snowballs 0
    starting_snowballs 0
    action throw
      hits duck for 1
    action lob
      hits throw for 1
    action duck
      hits lob for 2
    """
  plain = """

    action  legal in  picked in
    throw         15         14
    lob           15         13
    duck          15         14

    Useless actions: none

    What a perfect opponent gains from the rounding, if a win is 1 and a loss is -1:
      0.003930 from the start
      0.003930 at most, from round 1, where
        the table's player has 3 warmth, 0 stamina, 0 snowballs
    """
  trimmed = """
    The least weight allowed is 43/256.

    action  legal in  picked in
    throw         15         14
    lob           15         13
    duck          15         13

    Useless actions: none

    What a perfect opponent gains from the rounding, if a win is 1 and a loss is -1:
      0.047977 from the start
      0.166667 at most, from round 2, where
        the table's player has 1 warmth, 0 stamina, 0 snowballs
    """
  (option, middle, theirs) = each(
    ("", plain, "throw 107/256, lob 107/256, duck 42/256"),
    ("--least 43", trimmed, "throw 128/256, lob 128/256"),
  )
  printed = """
    Solved 27 positions, and stored each mix in 2 bytes.
    Of those, 15 can come up in a duel, and the rest of this is about them.
    {middle}
        the opponent has 3 warmth, 0 stamina, 0 snowballs

    """
  mixes = """
    Round 2 of 3
    Me, with 3 warmth, 0 stamina, 0 snowballs: throw 107/256, lob 43/256, duck 106/256
    Rival, with 1 warmth, 0 stamina, 0 snowballs: {theirs}

    """
  with_tool(() => {
    expect run_solve(written, option) == CommandResult { stdout: printed }
    expect run_command("show t --round 2 --me 3,0,0 --rival 1,0,0")
      == CommandResult { stdout: mixes }
  })
}

const imp_is_ahead = """
  Solved 1,944 positions, and stored each mix in 4 bytes.
  Of those, 282 can come up in a duel, and the rest of this is about them.

  With perfect play, imp is ahead by 0.200000.

  """

const for_giant = """
  For giant:
  action  legal in  picked in
  throw         39         36
  lob           39          0
  pack          95         58
  rest         141         53

  Useless actions: lob
    A perfect player does as well without it.

  What a perfect opponent gains from the rounding, if a win is 1 and a loss is -1:
    0.003125 from the start
    0.003125 at most, from round 1, where
      the table's player has 3 warmth, 2 stamina, 1 snowball
      the opponent has 2 warmth, 2 stamina, 2 snowballs

  """

const for_imp = """
  For imp:
  action  legal in  picked in
  throw         65         63
  lob           65          0
  duck          65          0
  pack          65          0
  rest         141         84

  Useless actions: lob, duck, pack
    A perfect player does as well without any one of them. Drop one, and solve again.

  What a perfect opponent gains from the rounding, if a win is 1 and a loss is -1:
    0.000781 from the start
    0.000781 at most, from round 1, where
      the table's player has 2 warmth, 2 stamina, 2 snowballs
      the opponent has 3 warmth, 2 stamina, 1 snowball

  """

test "the report says who's ahead, and has a part for each fighter" with scenarios {
  with_tool(() => {
    expect run_solve(samples.giant_and_imp)
      == CommandResult { stdout: "{imp_is_ahead}\n{for_giant}\n{for_imp}" }
  })
}

test "listing the imp first, and sharing only the stamina, just swaps the report's parts"
    with scenarios {
  fighters = """
    rounds 3
    fighter imp
      warmth 2
      snowballs 2
      starting_snowballs 2
    fighter giant
      warmth 3
      snowballs 1
      starting_snowballs 1
      lacks duck

    """
  actions = samples.giant_and_imp.cut_text("fighter imp\n").1 else panic("there's an imp")
  with_tool(() => {
    expect run_solve("{fighters}{actions}\nstamina 2  # shared, since it follows an action\n")
      == CommandResult { stdout: "{imp_is_ahead}\n{for_imp}\n{for_giant}" }
  })
}

test "a fighter is told to keep the only free action that it has" with scenarios {
  with_tool(() => {
    expected = """
      Solved 144 positions, and stored each mix in 2 bytes.
      Of those, 10 can come up in a duel, and the rest of this is about them.

      With perfect play, the duel is even.

      For giant:
      action  legal in  picked in
      shove          5          5
      wait           5          0

      Useless actions: wait
        A perfect player does as well without it.
        Keep wait, though: it's the only action that costs nothing.

      What a perfect opponent gains from the rounding, if a win is 1 and a loss is -1:
        0.000000 from the start
        0.000000 at most

      For imp:
      action  legal in  picked in
      shove          5          5
      wait           5          0
      idle           5          0

      Useless actions: wait, idle
        A perfect player does as well without any one of them. Drop one, and solve again.

      What a perfect opponent gains from the rounding, if a win is 1 and a loss is -1:
        0.000000 from the start
        0.000000 at most

      """
    expect run_solve("{samples.shoving}\nfighter giant\nlacks idle\nfighter imp\naction idle")
      == CommandResult { stdout: expected }
  })
}

// The whole report that `solve` prints, with and without fighters.
import server/scenarios { CommandResult, run_command }
import ./report_text { Opening, drop_it, drop_one, gains_of, keep, report_of, section, with_only }
import ./samples
import ./tool { run_solve, with_tool }

// With a duck for each round, either player can make sure of a draw by ducking alone.
test "solve prints a report" with scenarios {
  with_tool(() => {
    expected = """
      Solved 72 positions, and stored each mix in 2 bytes.
      Of those, 7 can come up in a duel, and the rest of this is about them.

      action  legal in  picked in
      throw          6          6
      duck           7          1
      pack           7          0

      Useless actions: throw, pack
        A perfect player does as well without any one of them. Drop one, and solve again.
        Keep pack, though: it's the only action that costs nothing.

      What a perfect opponent gains from the rounding, if a win is 1 and a loss is -1:
        0.000000 from the start
        0.000000 at most

      """
    expect run_command("solve a -o t") == CommandResult { stdout: expected }
  })
}

// In rock, paper, scissors, thirds round to 86, 85 and 85, so paper gains one duel in 256.
test "the report says what the rounding gives away" with scenarios {
  gains = gains_of("0.003906", "0.003906", 1, with_only(1), with_only(1))
  with_tool(() => {
    expect run_solve(samples.rock_paper_scissors).stdout.ends_with("{gains}\n")
  })
}

// In round 2, with 3 warmth against 1, the perfect mixes are 5/12, 1/6, 5/12 and 5/12, 5/12, 1/6.
// Each of those chances loses two thirds of a 256th.
test "of actions that lose the same in the rounding, the first listed are served" with scenarios {
  written = """
    rounds 3
    warmth 3
    stamina 0
    snowballs 0
    starting_snowballs 0
    action throw
      hits duck for 1
    action lob
      hits throw for 1
    action duck
      hits lob for 2
    """
  plain = gains_of("0.003930", "0.003930", 1, with_only(3), with_only(3))
  trimmed = gains_of("0.047977", "0.166667", 2, with_only(1), with_only(3))
  (option, least, ducks, gains, theirs) = each<(Str, Int?, Int, Text, Str)>(
    ("", none, 14, plain, "throw 107/256, lob 107/256, duck 42/256"),
    ("--least 43", 43, 13, trimmed, "throw 128/256, lob 128/256"),
  )
  actions = """
    throw         15         14
    lob           15         13
    duck          15         {ducks}

    Useless actions: none
    """
  printed = report_of(Opening { positions: 27, reachable: 15, least }, [section(actions, gains)])
  mixes = """
    Round 2 of 3
    Me, with 3 warmth, 0 stamina, 0 snowballs: throw 107/256, lob 43/256, duck 106/256
    Rival, with 1 warmth, 0 stamina, 0 snowballs: {theirs}

    """
  with_tool(() => {
    expect run_solve(written, option) == printed
    expect run_command("show t --round 2 --me 3,0,0 --rival 1,0,0")
      == CommandResult { stdout: mixes }
  })
}

const imp_is_ahead = Opening {
  positions: 1944,
  reachable: 282,
  mix_size: 4,
  standing: "imp is ahead by 0.200000",
}

const fresh_giant = "3 warmth, 2 stamina, 1 snowball"
const fresh_imp = "2 warmth, 2 stamina, 2 snowballs"

fn for_giant() -> Text {
  actions = """
    throw         39         36
    lob           39          0
    pack          95         58
    rest         141         53

    Useless actions: lob
      {drop_it}
    """
  section(actions, gains_of("0.003125", "0.003125", 1, fresh_giant, fresh_imp), "giant")
}

fn for_imp() -> Text {
  actions = """
    throw         65         63
    lob           65          0
    duck          65          0
    pack          65          0
    rest         141         84

    Useless actions: lob, duck, pack
      {drop_one}
    """
  section(actions, gains_of("0.000781", "0.000781", 1, fresh_imp, fresh_giant), "imp")
}

test "the report says who's ahead, and has a part for each fighter" with scenarios {
  with_tool(() => {
    expect run_solve(samples.giant_and_imp) == report_of(imp_is_ahead, [for_giant(), for_imp()])
  })
}

test "listing the imp first, and sharing only the stamina, just swaps the report's parts"
    with scenarios {
  fighters = """
    rounds 3
    fighter imp
      warmth 2
      snowballs 2
      starting_snowballs 2
    fighter giant
      warmth 3
      snowballs 1
      starting_snowballs 1
      lacks duck

    """
  actions = samples.giant_and_imp.cut_text("fighter imp\n").1 else panic("there's an imp")
  with_tool(() => {
    expect run_solve("{fighters}{actions}\nstamina 2  # shared, since it follows an action\n")
      == report_of(imp_is_ahead, [for_imp(), for_giant()])
  })
}

test "a fighter is told to keep the only free action that it has" with scenarios {
  giant = """
    shove          5          5
    wait           5          0

    Useless actions: wait
      {drop_it}
      {keep("wait")}
    """
  imp = """
    shove          5          5
    wait           5          0
    idle           5          0

    Useless actions: wait, idle
      {drop_one}
    """
  opening = Opening { positions: 144, reachable: 10, standing: "the duel is even" }
  with_tool(() => {
    expect run_solve("{samples.shoving}\nfighter giant\nlacks idle\nfighter imp\naction idle")
      == report_of(opening, [section(giant, fighter: "giant"), section(imp, fighter: "imp")])
  })
}

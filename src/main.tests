// These tests run the real main on a simulated machine.
import file_details
import io
import sim
import unix
import server/scenarios {
  CommandResult, check_all_or_nothing, check_concurrent, read_file, read_file_bytes, remove_file,
  run_command, set_disk_fault, start_command, write_file,
}
import ./samples
import ./tool { refused, run_solve, saved_table, with_table, with_tool }

// With a duck for each round, either player can make sure of a draw by ducking alone.
test "solve prints a report" with scenarios {
  with_tool(() => {
    expected = """
      Solved 72 positions, and stored each mix in 2 bytes.
      Of those, 7 can come up in a duel, and the rest of this is about them.

      action  legal in  picked in
      throw          6          6
      duck           7          1
      pack           7          0

      Useless actions: throw, pack
        A perfect player does as well without any one of them. Drop one, and solve again.
        Keep pack, though: it's the only action that costs nothing.

      What a perfect opponent gains from the rounding, if a win is 1 and a loss is -1:
        0.000000 from the start
        0.000000 at most

      """
    expect run_command("solve a -o t") == CommandResult { stdout: expected }
  })
}

// In rock, paper, scissors, thirds round to 86, 85 and 85, so paper gains one duel in 256.
test "the report says what the rounding gives away" with scenarios {
  with_tool(() => {
    expected = """
        0.003906 from the start
        0.003906 at most, from round 1, where
          the table's player has 1 warmth, 0 stamina, 0 snowballs
          the opponent has 1 warmth, 0 stamina, 0 snowballs

      """
    expect run_solve(samples.rock_paper_scissors).stdout.ends_with(expected)
  })
}

fn useless_line(text: Str) -> Text {
  lines = run_solve(text).stdout
  lines.lines().first_where(line => line.starts_with("Useless")) else "none"
}

test "the report names useless actions" with scenarios {
  with_tool(() => {
    base = samples.guessing.replace("rounds 2", "rounds 4")
    expect useless_line(base) == "Useless actions: none"

    // A worse throw, which comes first and so is picked when it makes no difference.
    worse = "action fling\ncosts 1 snowball\ncosts 1 stamina\nhits for 1\nhits duck for 0\n"
    expect useless_line("{worse}{base}") == "Useless actions: fling"

    // It would win at once, but there's no time to pack for it.
    roomy = base.replace("\nsnowballs 1", "\nsnowballs 5")
    expect useless_line("{roomy}\naction bury\ncosts 5 snowballs\nhits for 1")
      == "Useless actions: bury"
    expect useless_line("{base}\naction scoop\ngains 1 snowball") == "Useless actions: pack, scoop"
  })
}

// The argument is the middle of the report, from the first action to the advice.
fn report_with(positions: Int, reachable: Int, middle: Str) -> CommandResult {
  stdout = """
    Solved {positions} positions, and stored each mix in 2 bytes.
    Of those, {reachable} can come up in a duel, and the rest of this is about them.

    action  legal in  picked in
    {middle}

    What a perfect opponent gains from the rounding, if a win is 1 and a loss is -1:
      0.000000 from the start
      0.000000 at most

    """
  CommandResult { stdout }
}

test "the report says to keep the only free action, if it's useless" with scenarios {
  with_tool(() => {
    expected = """
      shove          5          5
      wait           5          0

      Useless actions: wait
        A perfect player does as well without it.
        Keep wait, though: it's the only action that costs nothing.
      """
    expect run_solve(samples.shoving) == report_with(72, 5, expected)
  })
}

test "the report says to keep the only free action, if it's one of several useless ones"
    with scenarios {
  with_tool(() => {
    hurling = """
      rounds 1
      warmth 1
      stamina 1
      snowballs 1
      starting_snowballs 1
      action throw
        costs 1 snowballs
        hits for 1
      action rest
        gains 1 stamina
      action hurl
        costs 1 stamina
        costs 1 snowballs
        hits for 1
      """
    expected = """
      throw          1          1
      rest           1          0
      hurl           1          0

      Useless actions: throw, rest, hurl
        A perfect player does as well without any one of them. Drop one, and solve again.
        Keep rest, though: it's the only action that costs nothing.
      """
    expect run_solve(hurling) == report_with(16, 1, expected)
  })
}

test "no action has to be kept if two are free, and a cost of 0 is no cost" with scenarios {
  with_tool(() => {
    expected = """
      shove          5          5
      wait           5          0
      idle           5          0

      Useless actions: wait, idle
        A perfect player does as well without any one of them. Drop one, and solve again.
      """
    expect run_solve("{samples.shoving}\naction idle\n  costs 0 stamina\n")
      == report_with(72, 5, expected)
  })
}

test "the report doesn't say to keep a free action that's needed" with scenarios {
  with_tool(() => {
    expected = """
      shove          4          4
      taunt          4          0
      rest          10          6

      Useless actions: taunt
        A perfect player does as well without it.
      """
    expect run_solve(samples.taunting) == report_with(32, 10, expected)
  })
}

test "a lone useless action that's named none is in quotes" with scenarios {
  written = """
    rounds 1
    warmth 1
    stamina 1
    snowballs 0
    action shove
      costs 1 stamina
      hits for 1
    action none
    """
  expected = """
    shove          1          1
    none           1          0

    Useless actions: "none"
      A perfect player does as well without it.
      Keep none, though: it's the only action that costs nothing.
    """
  with_tool(() => {
    expect run_solve(written) == report_with(4, 1, expected)
    expect useless_line("{written}\naction wait") == "Useless actions: none, wait"
  })
}

test "solve says what's wrong with its input, and saves nothing" with scenarios {
  with_tool(() => {
    write_file("typo", "rounds 3\nwarmth lots")
    expect run_command("solve typo -o t")
      == refused("typo:2: expected a number from 1 to 65535, but found `lots`")
    write_file("empty", "")
    expect run_command("solve empty -o t") == refused("empty: rounds isn't set")
    write_file("wide", "rounds 1\nwarmth 5000\nstamina 0\nsnowballs 0\naction rest")
    expect run_command("solve wide -o t") == refused(
      "wide: there are 5,000 combinations of warmth, stamina and snowballs, and the limit is 4,096"
    )
    write_file("long", "rounds 251\nwarmth 1000\nstamina 0\nsnowballs 0\naction rest")
    expect run_command("solve long -o t")
      == refused("long: there are 251,000,000 positions, and the limit is 250,000,000")
    expect run_command("solve missing -o t")
      == refused("\"missing\": no such file or folder", exit_code: 2)
    expect read_file("t") is none
  })
}

test "saving a table over its own description is a bad command line" with scenarios {
  with_tool(() => {
    expect run_command("solve a -o ./a")
      == refused("the table would overwrite the description", exit_code: 2)
    expect read_file("a") == samples.guessing
  })
}

fn not_replaced(path: Str) -> CommandResult {
  refused("{path} isn't a table, so it wasn't replaced", exit_code: 2)
}

test "another description isn't replaced, and is named as it was typed" with scenarios {
  with_tool(() => {
    write_file("a.duel", samples.shoving)
    write_file("b.duel", samples.taunting)
    file_details.make_symlink("b.duel", "link")
    names = io.list_names(".")
    path = each("b.duel", "./b.duel", "link")
    expect run_command("solve a.duel -o {path}") == not_replaced(path)
    expect read_file("b.duel") == samples.taunting and io.list_names(".") == names
  })
}

test "a file that only begins almost like a table isn't replaced" with scenarios {
  contents =
    each("DUEL\n", "D", "DUELMIX", "DUELMIX2 and more", "duelmix1", " DUELMIX1", "\0", "\n")
  with_tool(() => {
    write_file("notes", contents)
    expect run_command("solve a -o notes") == not_replaced("notes")
    expect read_file("notes") == contents
  })
}

test "an empty file or a table is replaced, even if it's damaged or behind a link" with scenarios {
  with_tool(() => {
    expect run_command("solve b -o other").exit_code == 0
    whole = read_file_bytes("other") else panic("it was saved")
    fresh = run_command("solve a -o fresh")
    file_details.make_symlink("t", "link")
    path = each("t", "link")
    for contents in [whole[..], whole[..0], whole[..8], "DUELMIX1 and then damage".bytes] {
      write_file("t", contents)
      expect run_command("solve a -o {path}") == fresh
      expect read_file_bytes("t") == read_file_bytes("fresh")
    }
  })
}

test "a file that can't be read isn't replaced, whatever it holds" with scenarios {
  contents = each("notes", "", "DUELMIX1")
  with_tool(() => {
    write_file("t", contents)
    file_details.chmod("t", 0o200)
    expect run_command("solve a -o t") == refused("\"t\": access is denied", exit_code: 2)
    file_details.chmod("t", 0o600)
    expect read_file("t") == contents
  })
}

test "a mistake in the description is reported before a file that isn't a table" with scenarios {
  with_tool(() => {
    file_details.chmod("b", each(0o600, 0o200))
    write_file("typo", "rounds two\n")
    expect run_command("solve typo -o b")
      == refused("typo:1: expected a number from 1 to 65535, but found `two`")
    write_file("long", "rounds 251\nwarmth 1000\nstamina 0\nsnowballs 0\naction rest")
    expect run_command("solve long -o b")
      == refused("long: there are 251,000,000 positions, and the limit is 250,000,000")
  })
}

// Solving this duel would take far longer than a test may.
test "wherever a table can't be saved, that's said after any mistake, and before the solving"
    with scenarios {
  (path, reason) = each(
    ("out", "it's a folder"),
    ("out/", "it's a folder"),
    (".", "it's a folder"),
    ("link", "it's a folder"),
    ("missing/t", "no such file or folder"),
    ("link/missing/t", "no such file or folder"),
    ("out/notes/t", "it isn't a folder"),
    ("locked/t", "access is denied"),
    ("read-only", "access is denied"),
  )
  largest = samples.rock_paper_scissors
    .replace("rounds 1", "rounds 250")
    .replace("stamina 0", "stamina 999")
  with_tool(() => {
    write_file("largest", largest)
    write_file("typo", "rounds two\n")
    write_file("out/notes", "mine\n")
    write_file("read-only", "DUELMIX1")
    file_details.chmod("read-only", 0o400)
    file_details.make_folder("locked", 0o500)
    file_details.make_symlink("out", "link")
    names = (io.list_names("."), io.list_names("out"))

    expect run_command("solve typo -o {path}")
      == refused("typo:1: expected a number from 1 to 65535, but found `two`")
    expect run_command("solve largest -o {path}") == refused("\"{path}\": {reason}", exit_code: 2)
    expect (io.list_names("."), io.list_names("out")) == names
  })
}

// A save writes to a hidden file first.
fn is_saving() -> Bool { io.list_names(".").any(name => name.starts_with(".t.")) }

// Another program writes the file just before each of solve's file operations in turn, until the
// real save is under way. That's the second, since one is begun and abandoned before the solving.
test "a file that appears while solve is at work isn't replaced" with scenarios {
  with_tool(() => {
    var saves_begun = 0, was_saving = false
    for operation in 1..100 {
      (solved, found_saving) = sim.pause_at_file_operation(
        operation,
        1m,
        () => run_command("solve a -o t"),
        _ => {
          write_file("t", "notes")
          is_saving()
        },
      )

      expect solved == not_replaced("t")
      expect read_file("t") == "notes" and not is_saving()
      if found_saving == true and not was_saving { saves_begun += 1 }
      if saves_begun == 2 { return }
      was_saving = found_saving == true
      remove_file("t")
    }

    panic("the save never began")
  })
}

test "a description that isn't UTF-8 is a bad description, and its line is named" with scenarios {
  with_tool(() => {
    write_file("latin", concat(["rounds 3\n# caf", [u8(0xe9)], "\nwarmth 2\n"]))
    expect run_command("solve latin -o t") == refused("latin:2: this line isn't UTF-8 text")
  })
}

test "any description that can be read is solved, or is refused as a bad one" (
  at: u8,
  junk: [u8; 2],
) with scenarios {
  var damaged = concat([
    "# Damage to this comment can be harmless, unlike damage to the rest.\n",
    samples.guessing,
  ])
  damaged[at % (damaged.size - 1)..][..2].copy_from(junk)
  with_tool(() => {
    write_file("damaged", damaged)
    solved = run_command("solve damaged -o t")
    if read_file_bytes("t") is none {
      expect solved.exit_code == 1 and solved.stderr.starts_with("duel: damaged:")
    } else {
      expect solved.exit_code == 0 and run_command("show t").exit_code == 0
    }
  })
}

test "whatever fails, the table is the old one or the new one" with scenarios {
  with_table(samples.guessing, () => check_all_or_nothing("solve b -o t"))
}

test "whenever solve is asked to stop, it leaves a whole table and no other file" with scenarios {
  signal: unix.SignalKind = each(:int, :term, :hup)
  with_table(samples.guessing, () => {
    names = io.list_names(".")

    // The save syncs the file and then its folder, and each now takes a second.
    set_disk_fault(:slow(1s), optional: true)
    solving = start_command("solve b -o t")
    scenarios.wait(each(0ms, 500ms, 1500ms))
    solving.signal(signal)
    expect solving.wait_for_exit(10s) == Int(signal.exit_code())
    expect solving.stderr() == ""
    expect io.list_names(".") == names
    expect run_command("show t").exit_code == 0
  })
}

test "a signal at any one of solve's file operations leaves a whole table and no other file"
    with scenarios {
  operation = each(1..60)
  with_table(samples.guessing, () => {
    names = io.list_names(".")
    solving = start_command("solve b -o t")
    _ = sim.pause_at_file_operation(
      operation,
      1m,
      () => solving.wait_for_exit(10s),
      _ => solving.signal(:int),
    )
    expect solving.stderr() == "" and io.list_names(".") == names
    expect run_command("show t").exit_code == 0
  })
}

test "two solves at once leave the table of one of them" with scenarios {
  with_tool(() => check_concurrent("solve a -o t", "solve b -o t"))
}

test "show prints both mixes" with scenarios {
  with_table(samples.guessing.replace("  gains 1 snowball", ""), () => {
    expected = """
      Round 1 of 2
      Me, with 1 warmth, 0 stamina, 1 snowball: throw 128/256, pack 128/256
      Rival, with 1 warmth, 1 stamina, 0 snowballs: duck 128/256, pack 128/256

      """
    expect run_command("show t --me 1,0,1 --rival 1,1,0") == CommandResult { stdout: expected }
    expect run_command("show t --round 2 --rival 1,0,0").stdout
      .starts_with("Round 2 of 2\nMe, with 1 warmth, 2 stamina, 1 snowball: throw 256/256\n")
  })
}

test "show refuses a position that isn't in the table" with scenarios {
  with_table(samples.guessing, () => {
    ranges = "the round is 1 to 2, warmth 1 to 1, stamina 0 to 2 and snowballs 0 to 1"
    for option in ["--round 0", "--round 3", "--me 0,0,0", "--me 1,3,0", "--rival 1,0,2"] {
      expect run_command("show t {option}") == refused("there's no such position: {ranges}")
    }

    for text in ["1,1", "1,1,x", "1,-1,1"] {
      expect run_command("show t --me {text}")
        == refused("expected warmth, stamina and snowballs, such as 3,5,1, but found `{text}`")
    }
  })
}

test "a file that isn't a whole table is refused" with scenarios {
  with_tool(() => {
    expect run_command("show a") == refused("that file isn't a table that `solve` made")
    expect run_command("solve a -o t").exit_code == 0
    saved = saved_table()
    write_file("t", saved[..saved.size - 1])
    expect run_command("show t") == refused("the table is damaged")
  })
}

const imp_is_ahead = """
  Solved 1,944 positions, and stored each mix in 4 bytes.
  Of those, 282 can come up in a duel, and the rest of this is about them.

  With perfect play, imp is ahead by 0.200000.

  """

const for_giant = """
  For giant:
  action  legal in  picked in
  throw         39         36
  lob           39          0
  pack          95         58
  rest         141         53

  Useless actions: lob
    A perfect player does as well without it.

  What a perfect opponent gains from the rounding, if a win is 1 and a loss is -1:
    0.003125 from the start
    0.003125 at most, from round 1, where
      the table's player has 3 warmth, 2 stamina, 1 snowball
      the opponent has 2 warmth, 2 stamina, 2 snowballs

  """

const for_imp = """
  For imp:
  action  legal in  picked in
  throw         65         63
  lob           65          0
  duck          65          0
  pack          65          0
  rest         141         84

  Useless actions: lob, duck, pack
    A perfect player does as well without any one of them. Drop one, and solve again.

  What a perfect opponent gains from the rounding, if a win is 1 and a loss is -1:
    0.000781 from the start
    0.000781 at most, from round 1, where
      the table's player has 2 warmth, 2 stamina, 2 snowballs
      the opponent has 3 warmth, 2 stamina, 1 snowball

  """

test "the report says who's ahead, and has a part for each fighter" with scenarios {
  with_tool(() => {
    expect run_solve(samples.giant_and_imp)
      == CommandResult { stdout: "{imp_is_ahead}\n{for_giant}\n{for_imp}" }
  })
}

test "listing the imp first, and sharing only the stamina, just swaps the report's parts"
    with scenarios {
  fighters = """
    rounds 3
    fighter imp
      warmth 2
      snowballs 2
      starting_snowballs 2
    fighter giant
      warmth 3
      snowballs 1
      starting_snowballs 1
      lacks duck

    """
  actions = samples.giant_and_imp.cut_text("fighter imp\n").1 else panic("there's an imp")
  with_tool(() => {
    expect run_solve("{fighters}{actions}\nstamina 2  # shared, since it follows an action\n")
      == CommandResult { stdout: "{imp_is_ahead}\n{for_imp}\n{for_giant}" }
  })
}

test "a fighter is told to keep the only free action that it has" with scenarios {
  with_tool(() => {
    expected = """
      Solved 144 positions, and stored each mix in 2 bytes.
      Of those, 10 can come up in a duel, and the rest of this is about them.

      With perfect play, the duel is even.

      For giant:
      action  legal in  picked in
      shove          5          5
      wait           5          0

      Useless actions: wait
        A perfect player does as well without it.
        Keep wait, though: it's the only action that costs nothing.

      What a perfect opponent gains from the rounding, if a win is 1 and a loss is -1:
        0.000000 from the start
        0.000000 at most

      For imp:
      action  legal in  picked in
      shove          5          5
      wait           5          0
      idle           5          0

      Useless actions: wait, idle
        A perfect player does as well without any one of them. Drop one, and solve again.

      What a perfect opponent gains from the rounding, if a win is 1 and a loss is -1:
        0.000000 from the start
        0.000000 at most

      """
    expect run_solve("{samples.shoving}\nfighter giant\nlacks idle\nfighter imp\naction idle")
      == CommandResult { stdout: expected }
  })
}

test "a refusal that's about one fighter names it" with scenarios {
  (lines, complaint) = each(
    ("lacks idle\nlacks wait", "some action has to cost nothing, or a player may be stuck"),
    ("starting_snowballs 1", "starting_snowballs is more than a player can hold"),
    (
      "warmth 2000",
      "there are 6,000 combinations of warmth, stamina and snowballs, and the limit is 4,096",
    ),
  )
  with_tool(() => {
    expect run_solve("{samples.shoving}\nfighter imp\nfighter giant\n{lines}\naction idle")
      == refused("duel: for giant, {complaint}")
    expect read_file("t") is none
  })
}

test "show begins with each fighter at its own start, and with me as the first" with scenarios {
  giant = "(giant), with 3 warmth, 2 stamina, 1 snowball: throw 102/256, pack 154/256"
  imp = "(imp), with 2 warmth, 2 stamina, 2 snowballs: throw 205/256, rest 51/256"
  (command, me, rival) =
    each(("show t", giant, imp), ("show t --as giant", giant, imp), ("show t --as imp", imp, giant))
  with_table(samples.giant_and_imp, () => {
    expect run_command(command)
      == CommandResult { stdout: "Round 1 of 3\nMe {me}\nRival {rival}\n" }
  })
}

test "show prints a later position from the second fighter's side" with scenarios {
  with_table(samples.giant_and_imp, () => {
    expected = """
      Round 2 of 3
      Me (imp), with 2 warmth, 2 stamina, 1 snowball: throw 146/256, duck 85/256, pack 25/256
      Rival (giant), with 3 warmth, 1 stamina, 1 snowball: throw 97/256, lob 49/256, rest 110/256

      """
    expect run_command("show t --as imp --round 2 --me 2,2,1 --rival 3,1,1")
      == CommandResult { stdout: expected }
  })
}

test "each fighter has to be within its own ranges" with scenarios {
  ranges = "the round is 1 to 3; for giant, warmth 1 to 3, stamina 0 to 2 and snowballs 0 to 1; "
    + "for imp, warmth 1 to 2, stamina 0 to 2 and snowballs 0 to 2"
  with_table(samples.giant_and_imp, () => {
    for options in [
      "--as imp --me 3,2,1",
      "--as imp --rival 1,1,2",
      "--me 1,1,2",
      "--rival 3,0,0",
    ] {
      expect run_command("show t {options}") == refused("there's no such position: {ranges}")
    }
  })
}

test "--as has to be the whole name of one of the table's fighters" with scenarios {
  command = each("show", "play")
  with_table(samples.giant_and_imp, () => {
    for name in ["troll", "gi", "Imp"] {
      expect run_command("{command} t --as {name}", input: "rest\n")
        == refused("there's no fighter named {name}")
    }

    expect run_command("solve a -o t").exit_code == 0
    expect run_command("{command} t --as imp") == refused("there's no fighter named imp")
  })
}

const four_way_guess = """
  rounds 2
  warmth 4
  stamina 1
  snowballs 1
  starting_snowballs 0
  action throw
    gains 1 stamina
    hits throw for 2
    hits pack for 1
  action lob
    costs 1 snowballs
    gains 1 stamina
    hits lob for 2
    hits pack for 1
  action duck
    costs 1 stamina
    hits throw for 2
    hits duck for 1
  action pack
    costs 1 stamina
    hits lob for 0
    hits for 2
  """

test "--least drops the weights under it, and the report says what it was" with scenarios {
  printed = """
    Solved 512 positions, and stored each mix in 3 bytes.
    Of those, 10 can come up in a duel, and the rest of this is about them.
    The least weight allowed is 39/256.

    action  legal in  picked in
    throw         10          7
    lob            0          0
    duck           4          2
    pack           4          1

    Useless actions: lob
      A perfect player does as well without it.

    What a perfect opponent gains from the rounding, if a win is 1 and a loss is -1:
      0.000000 from the start
      0.000000 at most

    """
  mixes = """
    Round 1 of 2
    Me, with 2 warmth, 1 stamina, 1 snowball: throw 136/256, lob 77/256, pack 43/256
    Rival, with 3 warmth, 1 stamina, 1 snowball: throw 50/256, lob 131/256, pack 75/256

    """
  with_tool(() => {
    expect run_solve(four_way_guess, "--least 39") == CommandResult { stdout: printed }
    expect run_command("show t --me 2,1,1 --rival 3,1,1") == CommandResult { stdout: mixes }
  })
}

test "--least 1 is the same as leaving it out" with scenarios {
  printed = """
    Solved 512 positions, and stored each mix in 3 bytes.
    Of those, 10 can come up in a duel, and the rest of this is about them.

    action  legal in  picked in
    throw         10          7
    lob            0          0
    duck           4          2
    pack           4          1

    Useless actions: lob
      A perfect player does as well without it.

    What a perfect opponent gains from the rounding, if a win is 1 and a loss is -1:
      0.000000 from the start
      0.000000 at most

    """
  mixes = """
    Round 1 of 2
    Me, with 2 warmth, 1 stamina, 1 snowball: throw 123/256, lob 70/256, duck 24/256, pack 39/256
    Rival, with 3 warmth, 1 stamina, 1 snowball: throw 47/256, lob 123/256, duck 16/256, pack 70/256

    """
  with_tool(() => {
    expect run_solve(four_way_guess, "--least 1") == CommandResult { stdout: printed }
    expect run_command("show t --me 2,1,1 --rival 3,1,1") == CommandResult { stdout: mixes }
    expect run_command("solve duel -o plain") == CommandResult { stdout: printed }
    expect read_file_bytes("t") == read_file_bytes("plain")
  })
}

test "--least goes for both fighters" with scenarios {
  written = """
    rounds 4
    warmth 2
    stamina 3
    snowballs 2
    fighter giant
      warmth 4
      starting_snowballs 0
    fighter imp
      warmth 3
      snowballs 2
    action throw
      costs 1 stamina
      hits throw for 0
      hits for 1
    action lob
      gains 3 stamina
      gains 1 snowballs
      hits lob for 2
    action duck
      gains 1 stamina
      gains 2 snowballs
      hits throw for 0
      hits for 2
    """
  printed = """
    Solved 13,824 positions, and stored each mix in 2 bytes.
    Of those, 278 can come up in a duel, and the rest of this is about them.
    The least weight allowed is 68/256.

    With perfect play, giant is ahead by 1.000000.

    For giant:
    action  legal in  picked in
    throw        131        121
    lob          139          2
    duck         139         16

    Useless actions: lob
      A perfect player does as well without it.

    What a perfect opponent gains from the rounding, if a win is 1 and a loss is -1:
      0.000000 from the start
      0.000000 at most

    For imp:
    action  legal in  picked in
    throw        130         79
    lob          139          0
    duck         139         60

    Useless actions: lob
      A perfect player does as well without it.

    What a perfect opponent gains from the rounding, if a win is 1 and a loss is -1:
      0.000000 from the start
      0.000000 at most

    """
  mixes = """
    Round 1 of 4
    Me (imp), with 3 warmth, 1 stamina, 0 snowballs: throw 147/256, duck 109/256
    Rival (giant), with 2 warmth, 1 stamina, 0 snowballs: throw 135/256, lob 121/256

    """
  with_tool(() => {
    expect run_solve(written, "--least 68") == CommandResult { stdout: printed }
    expect run_command("show t --as imp --me 3,1,0 --rival 2,1,0")
      == CommandResult { stdout: mixes }
  })
}

// Thirds round to 86, 85 and 85. If rock is all that's left, paper always wins.
test "a mix with no weight as large as --least keeps one action, and the report has the cost"
    with scenarios {
  with_tool(() => {
    solved = run_solve(samples.rock_paper_scissors, "--least {each(87, 128)}")
    expect solved.stdout.contains("  1.000000 from the start\n  1.000000 at most")
    expect run_command("show t").stdout.ends_with(": rock 256/256\n")
    expect run_command("play t", input: "paper\n").stdout.contains("You win")
  })
}

test "--least has to be a whole number from 1 to 128, or no file is changed" with scenarios {
  with_table(samples.guessing, () => {
    (names, saved) = (io.list_names("."), read_file_bytes("t"))
    path = each("t", "new")
    for least in ["0", "129", "-1", "272", "1.5", "16/256", "lots", "99999999999999999999", ""] {
      solved = run_command("solve b -o {path} --least {least}")
      expect solved.exit_code == 2 and solved.stdout == ""
      expect solved.stderr.lines()[0].contains("--least")
      expect io.list_names(".") == names and read_file_bytes("t") == saved
    }
  })
}

// In round 2, with 3 warmth against 1, the perfect mixes are 5/12, 1/6, 5/12 and 5/12, 5/12, 1/6.
// Each of those chances loses two thirds of a 256th.
test "of actions that lose the same in the rounding, the first listed are served" with scenarios {
  written = """
    rounds 3
    warmth 3
    stamina 0
    snowballs 0
    starting_snowballs 0
    action throw
      hits duck for 1
    action lob
      hits throw for 1
    action duck
      hits lob for 2
    """
  plain = """

    action  legal in  picked in
    throw         15         14
    lob           15         13
    duck          15         14

    Useless actions: none

    What a perfect opponent gains from the rounding, if a win is 1 and a loss is -1:
      0.003930 from the start
      0.003930 at most, from round 1, where
        the table's player has 3 warmth, 0 stamina, 0 snowballs
    """
  trimmed = """
    The least weight allowed is 43/256.

    action  legal in  picked in
    throw         15         14
    lob           15         13
    duck          15         13

    Useless actions: none

    What a perfect opponent gains from the rounding, if a win is 1 and a loss is -1:
      0.047977 from the start
      0.166667 at most, from round 2, where
        the table's player has 1 warmth, 0 stamina, 0 snowballs
    """
  (option, middle, theirs) = each(
    ("", plain, "throw 107/256, lob 107/256, duck 42/256"),
    ("--least 43", trimmed, "throw 128/256, lob 128/256"),
  )
  printed = """
    Solved 27 positions, and stored each mix in 2 bytes.
    Of those, 15 can come up in a duel, and the rest of this is about them.
    {middle}
        the opponent has 3 warmth, 0 stamina, 0 snowballs

    """
  mixes = """
    Round 2 of 3
    Me, with 3 warmth, 0 stamina, 0 snowballs: throw 107/256, lob 43/256, duck 106/256
    Rival, with 1 warmth, 0 stamina, 0 snowballs: {theirs}

    """
  with_tool(() => {
    expect run_solve(written, option) == CommandResult { stdout: printed }
    expect run_command("show t --round 2 --me 3,0,0 --rival 1,0,0")
      == CommandResult { stdout: mixes }
  })
}

// What `--least` does to the table and the report.
import io
import server/scenarios { CommandResult, read_file_bytes, run_command }
import ./report_text { Opening, drop_it, gains_of, report_of, section, with_only }
import ./samples
import ./tool { run_solve, with_table, with_tool }

const four_way_guess = """
  rounds 2
  warmth 4
  stamina 1
  snowballs 1
  starting_snowballs 0
  action throw
    gains 1 stamina
    hits throw for 2
    hits pack for 1
  action lob
    costs 1 snowballs
    gains 1 stamina
    hits lob for 2
    hits pack for 1
  action duck
    costs 1 stamina
    hits throw for 2
    hits duck for 1
  action pack
    costs 1 stamina
    hits lob for 0
    hits for 2
  """

// In this duel, `--least 39` changes nothing in the report but its opening.
fn four_way_report(least: Int?) -> CommandResult {
  actions = """
    throw         10          7
    lob            0          0
    duck           4          2
    pack           4          1

    Useless actions: lob
      {drop_it}
    """
  report_of(Opening { positions: 512, reachable: 10, mix_size: 3, least }, [section(actions)])
}

test "--least drops the weights under it, and the report says what it was" with scenarios {
  printed = four_way_report(39)
  mixes = """
    Round 1 of 2
    Me, with 2 warmth, 1 stamina, 1 snowball: throw 136/256, lob 77/256, pack 43/256
    Rival, with 3 warmth, 1 stamina, 1 snowball: throw 50/256, lob 131/256, pack 75/256

    """
  with_tool(() => {
    expect run_solve(four_way_guess, "--least 39") == printed
    expect run_command("show t --me 2,1,1 --rival 3,1,1") == CommandResult { stdout: mixes }
  })
}

test "--least 1 is the same as leaving it out" with scenarios {
  printed = four_way_report(none)
  mixes = """
    Round 1 of 2
    Me, with 2 warmth, 1 stamina, 1 snowball: throw 123/256, lob 70/256, duck 24/256, pack 39/256
    Rival, with 3 warmth, 1 stamina, 1 snowball: throw 47/256, lob 123/256, duck 16/256, pack 70/256

    """
  with_tool(() => {
    expect run_solve(four_way_guess, "--least 1") == printed
    expect run_command("show t --me 2,1,1 --rival 3,1,1") == CommandResult { stdout: mixes }
    expect run_command("solve duel -o plain") == printed
    expect read_file_bytes("t") == read_file_bytes("plain")
  })
}

test "--least goes for both fighters" with scenarios {
  written = """
    rounds 4
    warmth 2
    stamina 3
    snowballs 2
    fighter giant
      warmth 4
      starting_snowballs 0
    fighter imp
      warmth 3
      snowballs 2
    action throw
      costs 1 stamina
      hits throw for 0
      hits for 1
    action lob
      gains 3 stamina
      gains 1 snowballs
      hits lob for 2
    action duck
      gains 1 stamina
      gains 2 snowballs
      hits throw for 0
      hits for 2
    """
  giant = """
    throw        131        121
    lob          139          2
    duck         139         16

    Useless actions: lob
      {drop_it}
    """
  imp = """
    throw        130         79
    lob          139          0
    duck         139         60

    Useless actions: lob
      {drop_it}
    """
  opening = Opening {
    positions: 13_824,
    reachable: 278,
    least: 68,
    standing: "giant is ahead by 1.000000",
  }

  printed = report_of(opening, [section(giant, fighter: "giant"), section(imp, fighter: "imp")])
  mixes = """
    Round 1 of 4
    Me (imp), with 3 warmth, 1 stamina, 0 snowballs: throw 147/256, duck 109/256
    Rival (giant), with 2 warmth, 1 stamina, 0 snowballs: throw 135/256, lob 121/256

    """
  with_tool(() => {
    expect run_solve(written, "--least 68") == printed
    expect run_command("show t --as imp --me 3,1,0 --rival 2,1,0")
      == CommandResult { stdout: mixes }
  })
}

// Thirds round to 86, 85 and 85. If rock is all that's left, paper always wins.
test "a mix with no weight as large as --least keeps one action, and the report has the cost"
    with scenarios {
  with_tool(() => {
    solved = run_solve(samples.rock_paper_scissors, "--least {each(87, 128)}")
    expect solved.stdout.contains("  1.000000 from the start\n  1.000000 at most")
    expect run_command("show t").stdout.ends_with(": rock 256/256\n")
    expect run_command("play t", input: "paper\n").stdout.contains("You win")
  })
}

test "actions that --least leaves out of every mix can still be needed" with scenarios {
  written = """
    rounds 1
    warmth 1
    stamina 0
    snowballs 0
    starting_snowballs 0
    action throw
      hits lob for 1
    action duck
      hits throw for 1
    action lob
      hits duck for 1
    """
  actions = """
    throw          1          1
    duck           1          0
    lob            1          0

    Useless actions: none
    """
  gains = gains_of("1.000000", "1.000000", 1, with_only(1), with_only(1))
  own_mix = "with {with_only(1)}: throw 256/256"
  with_tool(() => {
    expect run_solve(written, "--least 87")
      == report_of(Opening { positions: 1, reachable: 1, least: 87 }, [section(actions, gains)])
    expect run_command("show t")
      == CommandResult { stdout: "Round 1 of 1\nMe, {own_mix}\nRival, {own_mix}\n" }
  })
}

test "--least has to be a whole number from 1 to 128, or no file is changed" with scenarios {
  with_table(samples.guessing, () => {
    (names, saved) = (io.list_names("."), read_file_bytes("t"))
    path = each("t", "new")
    for least in ["0", "129", "-1", "272", "1.5", "16/256", "lots", "99999999999999999999", ""] {
      solved = run_command("solve b -o {path} --least {least}")
      expect solved.exit_code == 2 and solved.stdout == ""
      expect solved.stderr.lines()[0].contains("--least")
      expect io.list_names(".") == names and read_file_bytes("t") == saved
    }
  })
}

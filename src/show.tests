// What `show` prints of a table, and what it refuses.
import server/scenarios { CommandResult, run_command, write_file }
import ./samples
import ./tool { refused, saved_table, with_table, with_tool }

test "show prints both mixes" with scenarios {
  with_table(samples.guessing.replace("  gains 1 snowball", ""), () => {
    expected = """
      Round 1 of 2
      Me, with 1 warmth, 0 stamina, 1 snowball: throw 128/256, pack 128/256
      Rival, with 1 warmth, 1 stamina, 0 snowballs: duck 128/256, pack 128/256

      """
    expect run_command("show t --me 1,0,1 --rival 1,1,0") == CommandResult { stdout: expected }
    expect run_command("show t --round 2 --rival 1,0,0").stdout
      .starts_with("Round 2 of 2\nMe, with 1 warmth, 2 stamina, 1 snowball: throw 256/256\n")
  })
}

test "show refuses a position that isn't in the table" with scenarios {
  with_table(samples.guessing, () => {
    ranges = "the round is 1 to 2, warmth 1 to 1, stamina 0 to 2 and snowballs 0 to 1"
    for option in ["--round 0", "--round 3", "--me 0,0,0", "--me 1,3,0", "--rival 1,0,2"] {
      expect run_command("show t {option}") == refused("there's no such position: {ranges}")
    }

    for text in ["1,1", "1,1,x", "1,-1,1"] {
      expect run_command("show t --me {text}")
        == refused("expected warmth, stamina and snowballs, such as 3,5,1, but found `{text}`")
    }
  })
}

test "a file that isn't a whole table is refused" with scenarios {
  with_tool(() => {
    expect run_command("show a") == refused("that file isn't a table that `solve` made")
    expect run_command("solve a -o t").exit_code == 0
    saved = saved_table()
    write_file("t", saved[..saved.size - 1])
    expect run_command("show t") == refused("the table is damaged")
  })
}

test "show begins with each fighter at its own start, and with me as the first" with scenarios {
  giant = "(giant), with 3 warmth, 2 stamina, 1 snowball: throw 102/256, pack 154/256"
  imp = "(imp), with 2 warmth, 2 stamina, 2 snowballs: throw 205/256, rest 51/256"
  (command, me, rival) =
    each(("show t", giant, imp), ("show t --as giant", giant, imp), ("show t --as imp", imp, giant))
  with_table(samples.giant_and_imp, () => {
    expect run_command(command)
      == CommandResult { stdout: "Round 1 of 3\nMe {me}\nRival {rival}\n" }
  })
}

test "show prints a later position from the second fighter's side" with scenarios {
  with_table(samples.giant_and_imp, () => {
    expected = """
      Round 2 of 3
      Me (imp), with 2 warmth, 2 stamina, 1 snowball: throw 146/256, duck 85/256, pack 25/256
      Rival (giant), with 3 warmth, 1 stamina, 1 snowball: throw 97/256, lob 49/256, rest 110/256

      """
    expect run_command("show t --as imp --round 2 --me 2,2,1 --rival 3,1,1")
      == CommandResult { stdout: expected }
  })
}

test "each fighter has to be within its own ranges" with scenarios {
  ranges = "the round is 1 to 3; for giant, warmth 1 to 3, stamina 0 to 2 and snowballs 0 to 1; "
    + "for imp, warmth 1 to 2, stamina 0 to 2 and snowballs 0 to 2"
  with_table(samples.giant_and_imp, () => {
    for options in [
      "--as imp --me 3,2,1",
      "--as imp --rival 1,1,2",
      "--me 1,1,2",
      "--rival 3,0,0",
    ] {
      expect run_command("show t {options}") == refused("there's no such position: {ranges}")
    }
  })
}

test "--as has to be the whole name of one of the table's fighters" with scenarios {
  command = each("show", "play")
  with_table(samples.giant_and_imp, () => {
    for name in ["troll", "gi", "Imp"] {
      expect run_command("{command} t --as {name}", input: "rest\n")
        == refused("there's no fighter named {name}")
    }

    expect run_command("solve a -o t").exit_code == 0
    expect run_command("{command} t --as imp") == refused("there's no fighter named imp")
  })
}

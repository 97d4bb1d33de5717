// These tests run the real main on a simulated machine.
import server/scenarios {
  CommandResult, check_all_or_nothing, check_concurrent, read_file, run_command, write_file,
}
import ./samples

fn with_tool(scene: fn()) {
  longer = samples.guessing.replace("rounds 2", "rounds 3")
  scenarios.run(main, autostart: false, files: [("a", samples.guessing), ("b", longer)], scene)
}

fn refused(message: Str) -> CommandResult {
  CommandResult { exit_code: 1, stderr: "duel: {message}\n" }
}

test "solve prints a report" with scenarios {
  with_tool(() => {
    expected = """
      Solved 72 positions, and stored each mix in 2 bytes.

      What a perfect opponent could gain from the rounding, where a win is 1 and a loss is -1:
        0.000000 from the start

      """
    expect run_command("solve a -o t") == CommandResult { stdout: expected }
  })
}

test "solve says what's wrong with its input, and saves nothing" with scenarios {
  with_tool(() => {
    write_file("typo", "rounds 3\nwarmth lots")
    expect run_command("solve typo -o t")
      == refused("typo:2: expected a number from 1 to 65535, but found `lots`")
    write_file("empty", "")
    expect run_command("solve empty -o t") == refused("empty: rounds isn't set")
    write_file("wide", "rounds 1\nwarmth 5000\nstamina 0\nsnowballs 0\naction rest")
    expect run_command("solve wide -o t") == refused(
      "wide: there are 5,000 combinations of warmth, stamina and snowballs, and the limit is 4,096"
    )
    write_file("long", "rounds 251\nwarmth 1000\nstamina 0\nsnowballs 0\naction rest")
    expect run_command("solve long -o t")
      == refused("long: there are 251,000,000 positions, and the limit is 250,000,000")
    expect run_command("solve missing -o t")
      == CommandResult { exit_code: 2, stderr: "duel: \"missing\": no such file or folder\n" }
    expect read_file("t") is none

    expect run_command("solve a -o ./a") == refused("the table would overwrite the description")
    expect read_file("a") == samples.guessing
  })
}

test "whatever fails, the table is the old one or the new one" with scenarios {
  with_tool(() => {
    expect run_command("solve a -o t").exit_code == 0
    check_all_or_nothing("solve b -o t")
  })
}

test "two solves at once leave the table of one of them" with scenarios {
  with_tool(() => check_concurrent("solve a -o t", "solve b -o t"))
}

// What `solve` makes of a description that's wrong.
import server/scenarios { read_file, read_file_bytes, run_command, write_file }
import ./samples
import ./tool { refused, run_solve, with_tool }

test "solve says what's wrong with its input, and saves nothing" with scenarios {
  with_tool(() => {
    write_file("typo", "rounds 3\nwarmth lots")
    expect run_command("solve typo -o t")
      == refused("typo:2: expected a number from 1 to 65535, but found `lots`")
    write_file("empty", "")
    expect run_command("solve empty -o t") == refused("empty: rounds isn't set")
    write_file("wide", "rounds 1\nwarmth 5000\nstamina 0\nsnowballs 0\naction rest")
    expect run_command("solve wide -o t") == refused(
      "wide: there are 5,000 combinations of warmth, stamina and snowballs, and the limit is 4,096"
    )
    write_file("long", "rounds 251\nwarmth 1000\nstamina 0\nsnowballs 0\naction rest")
    expect run_command("solve long -o t")
      == refused("long: there are 251,000,000 positions, and the limit is 250,000,000")
    expect run_command("solve missing -o t")
      == refused("\"missing\": no such file or folder", exit_code: 2)
    expect read_file("t") is none
  })
}

test "a description that isn't UTF-8 is a bad description, and its line is named" with scenarios {
  with_tool(() => {
    write_file("latin", concat(["rounds 3\n# caf", [u8(0xe9)], "\nwarmth 2\n"]))
    expect run_command("solve latin -o t") == refused("latin:2: this line isn't UTF-8 text")
  })
}

test "any description that can be read is solved, or is refused as a bad one" (
  at: u8,
  junk: [u8; 2],
) with scenarios {
  var damaged = concat([
    "# Damage to this comment can be harmless, unlike damage to the rest.\n",
    samples.guessing,
  ])
  damaged[at % (damaged.size - 1)..][..2].copy_from(junk)
  with_tool(() => {
    write_file("damaged", damaged)
    solved = run_command("solve damaged -o t")
    if read_file_bytes("t") is none {
      expect solved.exit_code == 1 and solved.stderr.starts_with("duel: damaged:")
    } else {
      expect solved.exit_code == 0 and run_command("show t").exit_code == 0
    }
  })
}

test "a refusal that's about one fighter names it" with scenarios {
  (lines, complaint) = each(
    ("lacks idle\nlacks wait", "some action has to cost nothing, or a player may be stuck"),
    ("starting_snowballs 1", "starting_snowballs is more than a player can hold"),
    (
      "warmth 2000",
      "there are 6,000 combinations of warmth, stamina and snowballs, and the limit is 4,096",
    ),
  )
  with_tool(() => {
    expect run_solve("{samples.shoving}\nfighter imp\nfighter giant\n{lines}\naction idle")
      == refused("duel: for giant, {complaint}")
    expect read_file("t") is none
  })
}

test "with two fighters, each one's combinations are limited, and positions count for both"
    with scenarios {
  (settings, complaint) = each(
    (
      "rounds 1\nwarmth 1\nstamina 0\nsnowballs 0\nfighter imp\nfighter giant\nwarmth 17\nstamina 240",
      "for giant, there are 4,097 combinations of warmth, stamina and snowballs, and the limit is 4,096",
    ),
    (
      "rounds 126\nwarmth 10\nstamina 9\nsnowballs 9\nfighter giant\nfighter imp",
      "there are 252,000,000 positions, and the limit is 250,000,000",
    ),
  )
  with_tool(() => {
    expect run_solve("{settings}\naction wait\n") == refused("duel: {complaint}")
  })
}

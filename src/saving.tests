// Which files `solve` replaces, and what a save leaves behind when it goes wrong.
import file_details
import io
import sim
import unix
import server/scenarios {
  CommandResult, check_all_or_nothing, check_concurrent, read_file, read_file_bytes, remove_file,
  run_command, set_disk_fault, start_command, write_file,
}
import ./samples
import ./tool { refused, with_table, with_tool }

test "saving a table over its own description is a bad command line" with scenarios {
  with_tool(() => {
    expect run_command("solve a -o ./a")
      == refused("the table would overwrite the description", exit_code: 2)
    expect read_file("a") == samples.guessing
  })
}

fn not_replaced(path: Str) -> CommandResult {
  refused("{path} isn't a table, so it wasn't replaced", exit_code: 2)
}

test "another description isn't replaced, and is named as it was typed" with scenarios {
  with_tool(() => {
    write_file("a.duel", samples.shoving)
    write_file("b.duel", samples.taunting)
    file_details.make_symlink("b.duel", "link")
    names = io.list_names(".")
    path = each("b.duel", "./b.duel", "link")
    expect run_command("solve a.duel -o {path}") == not_replaced(path)
    expect read_file("b.duel") == samples.taunting and io.list_names(".") == names
  })
}

test "a file that only begins almost like a table isn't replaced" with scenarios {
  contents =
    each("DUEL\n", "D", "DUELMIX", "DUELMIX2 and more", "duelmix1", " DUELMIX1", "\0", "\n")
  with_tool(() => {
    write_file("notes", contents)
    expect run_command("solve a -o notes") == not_replaced("notes")
    expect read_file("notes") == contents
  })
}

test "an empty file or a table is replaced, even if it's damaged or behind a link" with scenarios {
  with_tool(() => {
    expect run_command("solve b -o other").exit_code == 0
    whole = read_file_bytes("other") else panic("it was saved")
    fresh = run_command("solve a -o fresh")
    file_details.make_symlink("t", "link")
    path = each("t", "link")
    for contents in [whole[..], whole[..0], whole[..8], "DUELMIX1 and then damage".bytes] {
      write_file("t", contents)
      expect run_command("solve a -o {path}") == fresh
      expect read_file_bytes("t") == read_file_bytes("fresh")
    }
  })
}

test "a file that can't be read isn't replaced, whatever it holds" with scenarios {
  contents = each("notes", "", "DUELMIX1")
  with_tool(() => {
    write_file("t", contents)
    file_details.chmod("t", 0o200)
    expect run_command("solve a -o t") == refused("\"t\": access is denied", exit_code: 2)
    file_details.chmod("t", 0o600)
    expect read_file("t") == contents
  })
}

test "a mistake in the description is reported before a file that isn't a table" with scenarios {
  with_tool(() => {
    file_details.chmod("b", each(0o600, 0o200))
    write_file("typo", "rounds two\n")
    expect run_command("solve typo -o b")
      == refused("typo:1: expected a number from 1 to 65535, but found `two`")
    write_file("long", "rounds 251\nwarmth 1000\nstamina 0\nsnowballs 0\naction rest")
    expect run_command("solve long -o b")
      == refused("long: there are 251,000,000 positions, and the limit is 250,000,000")
  })
}

// Solving this duel would take far longer than a test may.
test "wherever a table can't be saved, that's said after any mistake, and before the solving"
    with scenarios {
  (path, reason) = each(
    ("out", "it's a folder"),
    ("out/", "it's a folder"),
    (".", "it's a folder"),
    ("link", "it's a folder"),
    ("missing/t", "no such file or folder"),
    ("link/missing/t", "no such file or folder"),
    ("out/notes/t", "it isn't a folder"),
    ("locked/t", "access is denied"),
    ("read-only", "access is denied"),
  )
  largest = samples.rock_paper_scissors
    .replace("rounds 1", "rounds 250")
    .replace("stamina 0", "stamina 999")
  with_tool(() => {
    write_file("largest", largest)
    write_file("typo", "rounds two\n")
    write_file("out/notes", "mine\n")
    write_file("read-only", "DUELMIX1")
    file_details.chmod("read-only", 0o400)
    file_details.make_folder("locked", 0o500)
    file_details.make_symlink("out", "link")
    names = (io.list_names("."), io.list_names("out"))

    expect run_command("solve typo -o {path}")
      == refused("typo:1: expected a number from 1 to 65535, but found `two`")
    expect run_command("solve largest -o {path}") == refused("\"{path}\": {reason}", exit_code: 2)
    expect (io.list_names("."), io.list_names("out")) == names
  })
}

// A save writes to a hidden file first.
fn is_saving() -> Bool { io.list_names(".").any(name => name.starts_with(".t.")) }

// Another program writes the file just before each of solve's file operations in turn, until the
// real save is under way. That's the second, since one is begun and abandoned before the solving.
test "a file that appears while solve is at work isn't replaced" with scenarios {
  with_tool(() => {
    var saves_begun = 0, was_saving = false
    for operation in 1..100 {
      (solved, found_saving) = sim.pause_at_file_operation(
        operation,
        1m,
        () => run_command("solve a -o t"),
        _ => {
          write_file("t", "notes")
          is_saving()
        },
      )

      expect solved == not_replaced("t")
      expect read_file("t") == "notes" and not is_saving()
      if found_saving == true and not was_saving { saves_begun += 1 }
      if saves_begun == 2 { return }
      was_saving = found_saving == true
      remove_file("t")
    }

    panic("the save never began")
  })
}

test "whatever fails, the table is the old one or the new one" with scenarios {
  with_table(samples.guessing, () => check_all_or_nothing("solve b -o t"))
}

test "whenever solve is asked to stop, it leaves a whole table and no other file" with scenarios {
  signal: unix.SignalKind = each(:int, :term, :hup)
  with_table(samples.guessing, () => {
    names = io.list_names(".")

    // The save syncs the file and then its folder, and each now takes a second.
    set_disk_fault(:slow(1s), optional: true)
    solving = start_command("solve b -o t")
    scenarios.wait(each(0ms, 500ms, 1500ms))
    solving.signal(signal)
    expect solving.wait_for_exit(10s) == Int(signal.exit_code())
    expect solving.stderr() == ""
    expect io.list_names(".") == names
    expect run_command("show t").exit_code == 0
  })
}

test "a signal at any one of solve's file operations leaves a whole table and no other file"
    with scenarios {
  operation = each(1..60)
  with_table(samples.guessing, () => {
    names = io.list_names(".")
    solving = start_command("solve b -o t")
    _ = sim.pause_at_file_operation(
      operation,
      1m,
      () => solving.wait_for_exit(10s),
      _ => solving.signal(:int),
    )
    expect solving.stderr() == "" and io.list_names(".") == names
    expect run_command("show t").exit_code == 0
  })
}

test "two solves at once leave the table of one of them" with scenarios {
  with_tool(() => check_concurrent("solve a -o t", "solve b -o t"))
}

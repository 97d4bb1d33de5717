// Runs the real main on a simulated machine, for the tests of several modules.
import server/scenarios { CommandResult, read_file_bytes, run_command, write_file }
import ./main
import ./samples

// The machine starts with two small descriptions, in the files a and b.
pub fn with_tool(scene: fn()) {
  longer = samples.guessing.replace("rounds 2", "rounds 3")
  scenarios.run(main.main, autostart: false, files: [("a", samples.guessing), ("b", longer)], scene)
}

// Writes the description to the file duel, and solves it into the table t.
pub fn run_solve(written: Str, options: Str = "") -> CommandResult {
  write_file("duel", written)
  run_command("solve duel -o t {options}")
}

// The machine starts with this description solved, in the table t.
pub fn with_table(written: Str, scene: fn()) {
  with_tool(() => {
    expect run_solve(written).exit_code == 0
    scene()
  })
}

pub fn saved_table() -> List<u8> { read_file_bytes("t") else panic("it was saved") }

pub fn refused(message: Str, exit_code: u8 = 1) -> CommandResult {
  CommandResult { exit_code, stderr: "duel: {message}\n" }
}

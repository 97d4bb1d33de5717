// The command line, and the files that it names.
import cli
import io
import system
import ./description { Mistake }
import ./mix_table
import ./numbering { Numbering, TooLarge, max_fighters, max_positions }
import ./report
import ./solver

// Solves a snowball duel in which both players choose at once.
data Options { command: Command }

type Command =
  | solve(duel: cli.File, Solve)  // solve a description, save its table and print a report

data Solve {
  out: cli.File,  // where to save the table
}

Options is cli.Cli { command as "COMMAND" }
Solve is cli.Cli { out as "-o --out TABLE" }

// Input that the user has to mend.
type Refusal { message: Text }

fn solve(source: cli.File, out: cli.File) {
  text = io.read_text(source.path())
  if io.is_same_file(source.path(), out.path()) {
    fail Refusal { message: "the table would overwrite the description" }
  }

  duel = description.parse(text) catch mistake { fail refuse_mistake(source, mistake) }
  numbers = Numbering(duel) catch size { fail refuse_size(source, size) }
  solved = solver.solve(duel, numbers)
  io.save_with(out.path(), add => mix_table.write(text, solved.mixes, add))
  io.write_stdout(report.text(duel, numbers, solved))
}

fn refuse_mistake(source: cli.File, mistake: Mistake) -> Refusal {
  place = if mistake.line is some(line) { ":{line}" } else { "" }
  Refusal { message: "{source.text()}{place}: {mistake.message}" }
}

fn refuse_size(source: cli.File, size: TooLarge) -> Refusal {
  (count, what, limit) = match size {
    :fighters(count) => (count, "combinations of warmth, stamina and snowballs", max_fighters)
    :positions(count) => (count, "positions", max_positions)
  }

  excess = "{count.with_commas()} {what}, and the limit is {limit.with_commas()}"
  Refusal { message: "{source.text()}: there are {excess}" }
}

fn run(command: Command) {
  match command {
    :solve(source, options) => solve(source, options.out)
  }
}

fn main() -> u8 {
  options = cli.read<Options>("duel") catch e { return cli.report(e) }
  run(options.command) catch failure {
    return match failure {
      Refusal(refusal) => io.report(1, "duel: {system.unquoted_line(refusal.message)}")
      io.Error(error) => io.report(2, "duel: {error}")
    }
  }

  0
}

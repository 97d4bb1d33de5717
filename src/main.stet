// The command line, and the files that it names.
import cli
import io
import system
import ./combinations { max_combinations }
import ./description { Mistake }
import ./duel { Duel, FighterId, Player, Position }
import ./mix { LeastWeight }
import ./mix_table { Table, Unreadable }
import ./numbering { Numbering, TooLarge, max_positions }
import ./play
import ./report
import ./saving { NotATable, check_savable, save_table }
import ./solver
import ./wording

// No move is read ahead of the round that it's for.
claim never uses Stdin except [play.play_round]

// Only `solve` writes a table, so its claim about what's written covers them all.
claim never uses mix_table.write except [solve]

// Only an all-or-nothing save can touch the table that was there.
claim never uses files except [files.read, io.save_with]

// And it only begins if the file that it would replace was found to hold no other data.
claim before io.save_with(path, _, _) { last saving.holds_other_data(path) returned false }

// Solves a snowball duel in which both players choose at once.
data Options { command: Command }

type Command =
  | solve(duel: cli.File, Solve)  // solve a description, save its table and print a report
  | show(table: cli.File, Show)   // print both players' mixes in one position
  | play(table: cli.File, Play)   // play against a table

data Solve {
  out: cli.File,           // where to save the table
  least: LeastWeight = 1,  // leave out the weights under N/256
}

data Show {
  fighter: Text?,  // the fighter that you are, if not the first
  round: Int = 1,  // the round that's about to be played
  me: Text?,       // one player's warmth, stamina and snowballs, if not as at the start
  rival: Text?,    // the same for the other player
}

data Play {
  fighter: Text?,  // the fighter that you are, if not the first
}

Options is cli.Cli { command as "COMMAND" }
Solve is cli.Cli { out as "-o --out TABLE", least as "--least N" }

Show is cli.Cli {
  fighter as "--as NAME", me as "--me W,S,B", rival as "--rival W,S,B"
}

Play is cli.Cli { fighter as "--as NAME" }

// Input that the user has to mend. The exit code is 2 if the mistake is in the command line itself.
type Refusal { message: Text, exit_code: u8 = 1 }

fn solve(source: cli.File, out: cli.File, least: LeastWeight) {
  // A refusal doesn't wait for the solving.
  claim before solver.solve(_, _, _) { last saving.holds_other_data(out.path()) returned false }
  claim before solver.solve(_, _, _) { check_savable(out.path()) returned _ }

  // A table is only written with a legal mix for every position of the description that it holds,
  // and with no weight under the least.
  claim before mix_table.write(written, mixes, _) {
    solved_for = description.parse(written)
    order = Numbering(solved_for)
    mix_table.are_legal_mixes(mixes, solved_for, order, least, 0, order.position_count())
  }

  file = io.read(source.path())
  if io.is_same_file(source.path(), out.path()) {
    fail Refusal { message: "the table would overwrite the description", exit_code: 2 }
  }

  text = description.decode(file) catch mistake { fail refuse_mistake(source, mistake) }
  rules = description.parse(text) catch mistake { fail refuse_mistake(source, mistake) }
  numbers = Numbering(rules) catch size { fail refuse_size(source, rules, size) }
  check_savable(out.path())
  solved = solver.solve(rules, numbers, least)
  save_table(out.path(), text, solved.mixes)
  io.write_stdout(report.text(rules, numbers, solved))
}

fn refuse_mistake(source: cli.File, mistake: Mistake) -> Refusal {
  place = if mistake.line is some(line) { ":{line}" } else { "" }
  Refusal { message: "{source.text()}{place}: {mistake.message}" }
}

fn refuse_replacing(out: cli.File) -> Refusal {
  Refusal { message: "{out.text()} isn't a table, so it wasn't replaced", exit_code: 2 }
}

fn refuse_size(source: cli.File, rules: Duel, size: TooLarge) -> Refusal {
  complaint = match size {
    :combinations(fighter, count) => {
      what = "combinations of warmth, stamina and snowballs"
      wording.about(rules.fighters[fighter].name, excess(count, what, max_combinations))
    }
    :positions(count) => excess(count, "positions", max_positions)
  }

  Refusal { message: "{source.text()}: {complaint}" }
}

fn excess(count: Int, what: Str, limit: Int) -> Text {
  "there are {count.with_commas()} {what}, and the limit is {limit.with_commas()}"
}

// The fighter that `--as` picks.
fn own_fighter(rules: Duel, name: Text?) -> FighterId {
  claim if name is none { succeeds and result == 0 }
  claim if name is not none {
    succeeds == any fighter in rules.fighters { fighter.name == name }
  }

  claim if succeeds and name is not none {
    result < rules.fighters.size and rules.fighters[result].name == name
  }

  typed = name else return 0
  rules.fighters.find_where(fighter => fighter.name == typed)
    else fail Refusal { message: "there's no fighter named {typed}" }
}

fn show(stored: Table, options: Show) {
  start = stored.duel.start(own_fighter(stored.duel, options.fighter))
  position = Position {
    round: options.round,
    me: if options.me is some(text) { parse_player(text, start.me.fighter) } else { start.me },
    rival: if options.rival is some(text) {
      parse_player(text, start.rival.fighter)
    } else {
      start.rival
    },
  }

  if not stored.numbering.has(position) {
    fail Refusal { message: "there's no such position: {wording.ranges(stored.duel)}" }
  }

  mine = wording.odds(stored.duel, stored.mix_at(position))
  theirs = wording.odds(stored.duel, stored.mix_at(position.mirrored()))
  io.write_stdout("""
    Round {position.round} of {stored.duel.rounds}
    {wording.label(stored.duel, "Me", position.me)}, with {position.me}: {mine}
    {wording.label(stored.duel, "Rival", position.rival)}, with {position.rival}: {theirs}

    """)
}

fn parse_player(text: Str, fighter: FighterId) -> Player {
  Player.parse(text, fighter) else fail Refusal {
    message: "expected warmth, stamina and snowballs, such as 3,5,1, but found `{text}`",
  }
}

fn run(command: Command) {
  match command {
    :solve(source, options) => solve(source, options.out, options.least) catch NotATable(_) {
      fail refuse_replacing(options.out)
    }
    :show(file, options) => show(Table.read(io.read(file.path())), options)
    :play(file, options) => {
      contents = io.read(file.path())
      stored = Table.read(contents)
      play.play(stored, own_fighter(stored.duel, options.fighter))
    }
  }
}

fn main() -> u8 {
  options = cli.read<Options>("duel") catch e { return cli.report(e) }
  run(options.command) catch failure {
    return match failure {
      Refusal(refusal) =>
        io.report(refusal.exit_code, "duel: {system.unquoted_line(refusal.message)}")
      Unreadable(reason) => io.report(1, "duel: {reason.message}")
      io.Error(error) => io.report(2, "duel: {error}")
    }
  }

  0
}

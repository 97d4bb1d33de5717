// A duel between the user and a table.
import io
import system
import ./commitment { commit }
import ./duel { Duel, FighterId, Outcome, Player, Position }
import ./mix { ActionId }
import ./mix_table { Table }
import ./wording

table verdict(outcome: Outcome) -> Str {
  :win  => "You win!"
  :draw => "It's a draw."
  :loss => "The computer wins."
}

// In every position here, `me` is the user, who's this fighter.
pub fn play(stored: Table, fighter: FighterId) {
  // Each round begins where the last one ended.
  claim before play_round(_, from) {
    if play_round called {
      last play_round returned reached and reached == from
    } else {
      from == stored.duel.start(fighter)
    }
  }

  // It goes on until the user leaves or the duel is over, and then gives the rules' verdict.
  claim before play_round(_, from) { stored.duel.outcome(from) is none }
  claim if succeeds {
    last play_round returned reached
      and if reached is some(end) {
        stored.duel.outcome(end) is some(outcome)
          and last io.write_stdout(shown) returned _
          and shown.ends_with("{verdict(outcome)}\n")
      }
  }

  io.write_stdout(wording.rules(stored.duel, fighter))
  var position = stored.duel.start(fighter)
  loop {
    invariant if play_round called {
      last play_round returned reached and reached == position
    } else {
      position == stored.duel.start(fighter)
    }

    if stored.duel.outcome(position) is some(outcome) {
      io.write_stdout("\n{standings(position)}{verdict(outcome)}\n")
      return
    }

    position = play_round(stored, position) else {
      io.write_stdout("\nYou left the duel.\n")
      return
    }
  }
}

// Returns none if the input ends.
fn play_round(stored: Table, position: Position) -> Position? {
  // The computer commits once, before anything is read, and then plays what it committed to.
  claim commit.calls.size <= 1
  claim before io.read_stdin_line(_) { commit returned _ }
  claim never uses Stdin except [io.read_stdin_line]
  claim if succeeds and result is some(next) {
    any commit returned sealed {
      any ask returned answer {
        answer is some(yours) and next == stored.duel.advance(position, yours, sealed.action)
      }
    }
  }

  // It draws from the mix that's stored for its own side, and so plays a legal action.
  claim before commit(rules, chosen) {
    own_side = Position { round: position.round, me: position.rival, rival: position.me }
    rules == stored.duel and chosen == stored.mix_at(own_side)
  }

  claim every commit returned sealed { stored.duel.is_legal(position.rival, sealed.action) }

  // Between the seal and the answer, only `ask` prints, and it's told nothing of the choice.
  claim before ask(rules, you) {
    rules == stored.duel
      and you == position.me
      and after commit returned _ { io.write_stdout never called }
  }

  claim ask.calls.size <= 1
  claim if succeeds and result is none { ask returned none }
  claim never uses Stdin except [ask]
  claim never uses Stdout except [io.write_stdout]
  claim never uses Log

  // The text that's shown afterward is the one that was sealed.
  claim if succeeds and result is not none {
    any commit returned sealed {
      last io.write_stdout(shown) returned _
        and shown.ends_with("SHA-256 of \"{sealed.opening}\".\n")
    }
  }

  duel = stored.duel
  io.write_stdout("\nRound {position.round} of {duel.rounds}\n{standings(position)}")
  computer_mix = stored.mix_at(position.mirrored())
  sealed = commit(duel, computer_mix)
  yours = try ask(duel, position.me)

  next = duel.advance(position, yours, sealed.action)
  choices = "You: {duel.actions[yours].name}. Computer: {duel.actions[sealed.action].name}."
  io.write_stdout("""
    {choices} {hits(position, next)}
      Its mix was {wording.odds(duel, computer_mix)}.
      The seal is the SHA-256 of "{sealed.opening}".

    """)
  next
}

// Asks until the user names a legal action. Returns none if the input ends.
fn ask(duel: Duel, you: Player) -> ActionId? {
  // The answer is what the last line named, and the user has it and can pay for it.
  claim if succeeds and result is some(id) {
    duel.is_legal(you, id)
      and last io.read_stdin_line(_) returned typed
      and typed is some(line)
      and named_action(duel, you.fighter, line) == id
  }

  claim if succeeds and result is none { last io.read_stdin_line(_) returned none }

  // It asks again only after a line that didn't name a move the user could make.
  claim before io.read_stdin_line(_) {
    every io.read_stdin_line(_) returned typed {
      typed is some(line)
        and not (named_action(duel, you.fighter, line) is some(id) and duel.is_legal(you, id))
    }
  }

  var names = List<Str>()
  for id, action in duel.actions {
    if duel.is_legal(you, id) { names.push(action.name) }
  }

  loop {
    io.write_stdout("Your move ({names.join(", ")})? ")
    line = try io.read_stdin_line(system.no_limit)
    match named_action(duel, you.fighter, line) {
      some(id) if duel.is_legal(you, id) => return id
      some(id) if not duel.has_action(you.fighter, id) =>
        io.write_stdout("{duel.name(you.fighter)} can't {duel.actions[id].name}.\n")
      some(id) => io.write_stdout("You can't afford to {duel.actions[id].name}.\n")
      none => io.write_stdout("Type an action's name, or enough of its start to tell it apart.\n")
    }
  }
}

fn named_action(duel: Duel, fighter: FighterId, line: [u8]) -> ActionId? {
  duel.find_action(fighter, line.utf8_lossy().trim().lower_ascii())
}

fn standings(position: Position) -> Text {
  "  You       {position.me}\n  Computer  {position.rival}\n"
}

fn hits(before: Position, after: Position) -> Text {
  taken = before.me.warmth - after.me.warmth
  dealt = before.rival.warmth - after.rival.warmth
  match (dealt > 0, taken > 0) {
    (false, false) => "Nobody is hit."
    (true, false) => "Splat! The computer loses {dealt} warmth."
    (false, true) => "Splat! You lose {taken} warmth."
    (true, true) => "Splat, splat! You lose {taken} warmth, and the computer loses {dealt}."
  }
}

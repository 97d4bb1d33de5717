// Saves a table without ever spoiling the one that was there, or a file that isn't a table.
import io
import sockets
import tasks
import ./mix_table

// The path leads to a file that has other data in it.
pub type NotATable {}

type Abandoned {}

// Fails where `save_table` would, as far as that can be known before there's a table. The program's
// limits don't let it look at the table's folder, so it begins a save and abandons it, which leaves
// nothing behind.
pub fn check_savable(path: Path) {
  check_replaceable(path)

  // To a save, a folder that's written as "out/" or "." is only an invalid path.
  if io.stat(path)?.kind == :folder { fail io.error(path, :is_folder) }
  with_cleanup_on_signal(() => {
    io.save_with(path, _ => fail Abandoned {}) catch Abandoned(_) {}
  })
}

pub fn save_table(path: Path, text: Str, mixes: [u8]) {
  with_cleanup_on_signal(() => {
    io.save_with(path, add => {
      claim if succeeds {
        after mix_table.write(_, _, _) returned _ { last holds_other_data(path) returned false }
      }

      mix_table.write(text, mixes, add)

      // Another file may have got this name while the table was being solved and written.
      check_replaceable(path)
    })
  })
}

fn check_replaceable(path: Path) {
  claim if fails NotATable(_) { holds_other_data(path) returned true }

  if holds_other_data(path) { fail NotATable {} }
}

// Whether the path leads to an ordinary file that's neither empty nor a table. Only its first bytes
// count, since a table may be huge, or damaged further on.
fn holds_other_data(path: Path) -> Bool {
  claim never uses files except [io.stat, io.open, io.File.read_at]
  claim if succeeds {
    any io.stat(asked) returned _ { asked == path }
  }

  claim every contents: List<u8> {
    every io.stat(_) returned found {
      if succeeds and io.holds(path.display(), contents) {
        result
          == (found?.kind == :file and contents.size > 0 and not contents.starts_with("DUELMIX1"))
      }
    }
  }

  if io.stat(path)?.kind != :file { return false }
  var start = List.filled(mix_table.magic.size, u8(0))
  size = io.open(path).read_at(0, edit start)
  size > 0 and start[..size] != mix_table.magic.bytes
}

// Long enough for a slow disk to sync the largest table. A second Ctrl-C doesn't wait for it.
const time_to_clean_up = 1m

// A signal still ends the program, but first the save removes its half-written file.
fn with_cleanup_on_signal<E>(save: fn() fails E | io.Error) {
  (_, received) = sockets.until_signal([:int, :term, :hup], time_to_clean_up, () => {
    save() catch io.Error { reason: :canceled, .. } {}
  })

  if received is some(signal) {
    Signals.exit_with_signal(signal)
    tasks.quit(signal.exit_code())
  }
}

// The file that holds a solved duel. Its numbers are little-endian.
//
//   8 bytes   "DUELMIX1"
//   8 bytes   the size of the description
//   …         the description, as the designer wrote it
//   …         a packed mix for each position, in the order of their numbers
//   4 bytes   the CRC-32 of all that comes before
import crc
import cursor
import io
import ./description
import ./duel { Duel, Position }
import ./mix { Mix, Packed, max_actions, packed_size }
import ./numbering { Numbering }

part proofs/layout, proofs/mix_runs

pub const magic = "DUELMIX1"
const checksum_size = 4

pub table Unreadable | message: LogLine {
  not_a_table        | "that file isn't a table that `solve` made"
  damaged            | "the table is damaged"
}

pub type Table {
  pub readonly duel: Duel,
  pub readonly numbering: Numbering,
  pub readonly mixes: [u8],
}

// The mix that has this number, or none if its bytes are missing or aren't a mix.
pub spec fn stored_mix(mixes: [u8], action_count: Int, number: Int) -> Mix? {
  size = max(action_count - 1, 2)
  if action_count > max_actions or number < 0 or number * size + size > mixes.size { return none }
  read_mix(mixes[number * size..number * size + size])
}

// The bytes are one mix for each of the positions with these numbers, in order, and each mix gives
// weight only to what the player in its position has and can pay for, and no weight under `least`.
pub spec fn are_legal_mixes(
  mixes: [u8],
  duel: Duel,
  numbers: Numbering,
  least: Int,
  first: Int,
  end: Int,
) -> Bool {
  opaque

  0 <= first <= end <= numbers.position_count()
    and mixes.size == (end - first) * packed_size(duel.actions.size)
    and every number in first..end {
      stored_mix(mixes, duel.actions.size, number - first) is some(chosen)
        and duel.allows(numbers.position(number).me, chosen)
        and chosen.has_none_under(least)
    }
}

pub inline fn append_mix(edit mixes: List<u8>, chosen: Mix, action_count: Int) {
  require 1 <= action_count <= max_actions
  claim mixes.size == old mixes.size + packed_size(action_count)
  claim mixes.starts_with(old mixes)
  claim if every action in action_count..max_actions { chosen.weights[action] == 0 } {
    read_mix(mixes[old mixes.size..]) == chosen
  }

  // It's quicker to copy a fixed number of bytes, and then drop the spare ones.
  end = mixes.size + packed_size(action_count)
  mixes.extend(chosen.pack())
  mixes.truncate(end)
}

fn read_mix(bytes: [u8]) -> Mix? {
  require bytes.size < max_actions

  var packed: Packed = [0; max_actions - 1]
  packed[..bytes.size].copy_from(bytes)
  Mix.unpack(packed)
}

// A whole file, as the top of this module lays it out.
spec fn layout(text: Str, mixes: [u8]) -> [u8] {
  body = magic.bytes + u64(text.size).le_bytes()[..] + text.bytes + mixes
  body + crc.crc32_of(0, body).le_bytes()[..]
}

// Passes the file to `add` in pieces, so that the mixes needn't be copied.
pub fn write(text: Str, mixes: [u8], add: fn([u8]) fails io.Error) {
  header = concat([magic, u64(text.size).le_bytes(), text])
  add(header)
  add(mixes)
  add(crc.crc32(crc.crc32(0, header), mixes).le_bytes())
}

// The checksum is at the end, and covers every byte before it.
pub spec fn is_intact(file: [u8]) -> Bool {
  end = file.size - 4
  end >= 0 and little_endian(file[end..]) == crc.crc32_of(0, file[..end])
}

pub fn Table.read(file: [u8]) -> Table {
  claim if succeeds { is_intact(file) }

  // A file that was written for a valid description reads back.
  claim every text: Text {
    every mixes: List<u8> {
      if file == layout(text, mixes)
          and description.parse(text) returns rules
          and Numbering(rules) returns numbers
          and mixes.size == numbers.position_count() * packed_size(rules.actions.size) {
        succeeds and result.duel == rules and result.numbering == numbers and result.mixes == mixes
      }
    }
  }

  // It's refused if it was cut short, wherever that was, even if the checksum happens to fit.
  claim every text: Text {
    every mixes: List<u8> {
      if file.is_prefix_of(layout(text, mixes))
          and file.size < layout(text, mixes).size
          and description.parse(text) returns rules
          and Numbering(rules) returns numbers
          and mixes.size == numbers.position_count() * packed_size(rules.actions.size) {
        fails
      }
    }
  }

  prove every text: Text {
    every mixes: List<u8> {
      if file == layout(text, mixes) { has_parts(file, text, mixes) }
    }
  }

  if not file.starts_with(magic) { fail Unreadable.not_a_table }
  end = file.size - checksum_size
  if end < magic.size or file.le32(end) != crc.crc32(0, file[..end]) { fail Unreadable.damaged }

  var input = cursor.new(file[magic.size..end])
  text_size = Size.of(input.le64() catch _ { fail Unreadable.damaged }) else fail Unreadable.damaged
  bytes = input.bytes(text_size) catch _ { fail Unreadable.damaged }
  text = bytes.utf8() else fail Unreadable.damaged
  prove every written: Text {
    every mixes: List<u8> {
      if file.is_prefix_of(layout(written, mixes)) {
        text == written and layout(written, mixes).size - mixes.size == file.size - input.rest.size
      }
    }
  } by {
    a_prefix_has_the_same_head(file, written, mixes)
  }

  rules = description.parse(text) catch _ { fail Unreadable.damaged }
  numbers = Numbering(rules) catch _ { fail Unreadable.damaged }
  prove every written: Text {
    every mixes: List<u8> {
      if file == layout(written, mixes) { text == written and input.rest.size == mixes.size }
    }
  }

  if input.rest.size != numbers.position_count() * packed_size(rules.actions.size) {
    fail Unreadable.damaged
  }

  Table { duel: rules, numbering: numbers, mixes: input.rest }
}

// Returns the mix of the player who's `me` in the position. A file can have a good checksum and
// still not be the solver's, so this doesn't take the mix on trust.
pub fn Table.mix_at(self, position: Position) -> Mix {
  require @numbering.has(position)
  claim if succeeds { @duel.allows(position.me, result) }

  // It's the mix at the position's number, which is refused only if it's unreadable or illegal.
  spec held = stored_mix(@mixes, @duel.actions.size, @numbering.number(position))
  claim if succeeds { held == result }
  claim if held is some(chosen) and @duel.allows(position.me, chosen) { succeeds }

  size = packed_size(@duel.actions.size)
  at = @numbering.number(position) * size
  found = read_mix(@mixes[at..at + size]) else fail Unreadable.damaged
  if found.support() & ~@duel.legal_actions(position.me) != 0 { fail Unreadable.damaged }
  found
}

// So `read` refuses a table in which any one byte has changed, however large it is.
pub proof fn a_changed_byte_is_noticed(file: [u8], at: Size, byte: u8) {
  require is_intact(file) and at < file.size and byte != file[at]
  claim not is_intact(file.with_item_at(at, byte))

  end = file.size - 4
  if at < end { crc.crc32_shows_change(0, file[..end], at, byte) }
}

// So `mix_at` refuses no position of a table that the solver filled.
pub proof fn every_position_has_a_legal_mix(stored: Table, least: Int, position: Position) {
  spec numbers = stored.numbering

  require are_legal_mixes(stored.mixes, stored.duel, numbers, least, 0, numbers.position_count())
  require numbers.has(position)

  claim stored_mix(stored.mixes, stored.duel.actions.size, numbers.number(position)) is some(chosen)
    and stored.duel.allows(position.me, chosen)
    and chosen.weights.sum() == 256
    and chosen.has_none_under(least)
}

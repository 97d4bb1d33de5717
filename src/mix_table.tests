import codec

// It has four positions: each player has a snowball or has none.
const tiny = """
  rounds 1
  warmth 1
  stamina 0
  snowballs 1
  action wait
  action throw
    costs 1 snowball
  """

fn mix_numbered(file: [u8], number: Size) -> Mix {
  stored = Table.read(file)
  stored.mix_at(stored.numbering.position(number))
}

test "a table reads back as it was written" {
  chosen = [Mix.always(0), Mix.always(1), Mix.always(0), Mix.rounded([1, 3, 0, 0, 0, 0, 0, 0])]
  var mixes = List<u8>()
  for each_mix in chosen { append_mix(edit mixes, each_mix, 2) }
  expect mixes == [0, 0, 255, 2, 0, 0, 192, 0]

  file = file_of(tiny, mixes)
  expect Table.read(file).duel == description.parse(tiny)
  for number, expected in chosen { expect mix_numbered(file, number) == expected }
}

// The checksum here was worked out with zlib.
test "the file's format stays the same, so that old tables can be read" {
  expect codec.hex(file_of("hi", [1, 2, 3]))
    == ["4455454c4d495831", "0200000000000000", "6869", "010203", "e1e4a762"].join("")
}

test "a change to any bit, or a cut at any byte, is noticed" {
  file = file_of(tiny, [0; 8])
  for at in 0..file.size {
    expected: Unreadable = if at < magic.size { :not_a_table } else { :damaged }
    expect refusal(file[..at]) == expected
    for bit in 0..8 {
      var changed = copy file
      changed[at] ^= u8(1) << bit
      expect refusal(changed) == expected
    }
  }
}

fn refusal(file: [u8]) -> Unreadable? {
  _ = Table.read(file) catch reason { return reason }
  none
}

test "a good checksum doesn't excuse bad contents" {
  expect refusal(file_of(tiny, [0; 7])) == :damaged
  expect refusal(file_of(tiny, [0; 9])) == :damaged
  expect refusal(file_of("rounds", [0; 8])) == :damaged
  expect refusal(file_of(tiny.replace("warmth 1", "warmth 9999"), [0; 8])) == :damaged
  for rest in [List<u8>(), List.filled(8, u8(255)), List.filled(8, u8(0)) + [u8(1)]] {
    start = concat([magic, rest])
    expect refusal(concat([start, crc.crc32(0, start).le_bytes()])) == :damaged
  }

  // These are a throw with no snowball, too much weight, and weight on a third action.
  file = file_of(tiny, [1, 0, 200, 200, 0, 0, 0, 1])
  expect mix_numbered(file, each(0, 1, 3)) fails :damaged
}

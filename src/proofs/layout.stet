// The proof that a table's file reads back as it was written.
part of mix_table

// The pieces that `write` passes on, joined. Its own claims couldn't name the calls of `add`.
pub fn file_of(text: Str, mixes: [u8]) -> List<u8> {
  claim succeeds and result == layout(text, mixes)

  var file = List<u8>()
  write(text, mixes, piece => file.extend(piece))
  file
}

spec fn has_parts(file: [u8], text: Str, mixes: [u8]) -> Bool {
  end = 16 + text.size + mixes.size
  file.size == end + 4
    and file[..8] == magic.bytes
    and little_endian(file[8..16]) == text.size
    and file[16..16 + text.size] == text.bytes
    and file[16 + text.size..end] == mixes
    and little_endian(file[end..]) == crc.crc32_of(0, file[..end])
}

proof fn a_prefix_has_the_same_head(file: [u8], text: Str, mixes: [u8]) {
  require file.is_prefix_of(layout(text, mixes))
  claim layout(text, mixes).size == 20 + text.size + mixes.size
  claim if file.size >= 16 { little_endian(file[8..16]) == text.size }
  claim if file.size >= 16 + text.size { file[16..16 + text.size] == text.bytes }
}

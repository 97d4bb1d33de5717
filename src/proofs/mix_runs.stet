// Lemmas for building a table's mixes a run at a time.
part of mix_table

pub proof fn legal_runs_join(
  a: [u8],
  b: [u8],
  duel: Duel,
  numbers: Numbering,
  least: Int,
  first: Int,
  middle: Int,
  end: Int,
) {
  require are_legal_mixes(a, duel, numbers, least, first, middle)
  require are_legal_mixes(b, duel, numbers, least, middle, end)
  claim are_legal_mixes(a + b, duel, numbers, least, first, end)
}

pub proof fn one_more_legal_mix(
  was: [u8],
  now: [u8],
  chosen: Mix,
  duel: Duel,
  numbers: Numbering,
  least: Int,
  first: Int,
  end: Int,
) {
  require are_legal_mixes(was, duel, numbers, least, first, end)
    and 0 <= end < numbers.position_count()
  require duel.allows(numbers.position(end).me, chosen) and chosen.has_none_under(least)
  require was.is_prefix_of(now) and now.size == was.size + packed_size(duel.actions.size)
  require read_mix(now[was.size..]) == chosen
  claim are_legal_mixes(now, duel, numbers, least, first, end + 1)
}

// Lemmas for building a table's mixes a run at a time.
part of mix_table

pub proof fn legal_runs_join(
  a: [u8],
  b: [u8],
  duel: Duel,
  numbers: Numbering,
  first: Int,
  middle: Int,
  end: Int,
) {
  require are_legal_mixes(a, duel, numbers, first, middle)
  require are_legal_mixes(b, duel, numbers, middle, end)
  claim are_legal_mixes(a + b, duel, numbers, first, end)

  count = duel.actions.size
  prove every number in first..end {
    stored_mix(a + b, count, number - first) is some(chosen)
      and duel.allows(numbers.position(number).me, chosen)
  } by {
    joining_moves_no_mix(a, b, count, middle - first, number - first)
  }
}

proof fn joining_moves_no_mix(a: [u8], b: [u8], action_count: Int, count_in_a: Int, number: Int) {
  require a.size == count_in_a * max(action_count - 1, 2)
  claim stored_mix(a + b, action_count, number)
    == if number < count_in_a {
      stored_mix(a, action_count, number)
    } else {
      stored_mix(b, action_count, number - count_in_a)
    }
}

pub proof fn one_more_legal_mix(
  was: [u8],
  now: [u8],
  chosen: Mix,
  duel: Duel,
  numbers: Numbering,
  first: Int,
  end: Int,
) {
  require are_legal_mixes(was, duel, numbers, first, end) and 0 <= end < numbers.position_count()
  require duel.allows(numbers.position(end).me, chosen)
  require was.is_prefix_of(now) and now.size == was.size + packed_size(duel.actions.size)
  require read_mix(now[was.size..]) == chosen
  claim are_legal_mixes(now, duel, numbers, first, end + 1)

  added = now[was.size..]
  prove stored_mix(added, duel.actions.size, 0) == chosen
  legal_runs_join(was, added, duel, numbers, first, end, end + 1)
  prove now == was + added
}

import ./description

// The numbers of the pairs that a run's matchups have, in the order that they come.
fn pairs_of_run(division: Division, run: Size) -> List<Int> {
  numbers = division.numbers
  var ids = List<Int>(), pair = division.first_matchup(run)
  loop {
    ids.push(numbers.pair_id(pair))
    ids.push_unique(numbers.pair_id(numbers.mirrored(pair)))
    if ids[ids.size - 1] + 1 >= division.run_starts[run + 1] { return ids }
    pair = division.matchup_after(pair)
  }
}

test "the runs' matchups have each pair of a round once, in order" {
  settings = each(
    "warmth 1",
    "warmth 30",
    "warmth 1\nfighter a\nfighter b",
    "warmth 16\nfighter a\nfighter b",
    "warmth 30\nfighter a\nfighter b\nwarmth 21",
    "warmth 600\nfighter a\nfighter b\nwarmth 1",
    "warmth 1\nfighter a\nfighter b\nwarmth 600",
  )
  numbers =
    Numbering(description.parse("rounds 1\nstamina 0\nsnowballs 0\naction rest\n{settings}"))
  division = Division(numbers)
  runs = List.filled_by(division.run_count(), run => pairs_of_run(division, run))
  expect runs.flat_map(ids => ids) == List.filled_by(numbers.pair_count(), id => id)
}

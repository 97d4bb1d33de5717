// How the work on a round is divided.
//
// A *matchup* is a pair and its mirror image, which are played and solved together. It goes by
// whichever of the two is numbered first. A *run* is a stretch of matchups that one thread solves.
import ./numbering { Numbering, Pair }

// With two fighters, a run has this many pairs, however few combinations either fighter has.
const run_size = 512

pub type Division {
  pub readonly numbers: Numbering,
  // The first fighter's combination n has a matchup with each rival from 0 up to `rival_counts[n]`.
  pub readonly rival_counts: List<Int>,
  // The number of each run's first pair, and last of all, how many pairs there are.
  pub readonly run_starts: List<Int>,
}
  claim has_every_matchup(@numbers, @rival_counts)
  claim has_every_pair(@numbers, @run_starts)

pub fn Division.new(numbers: Numbering) -> Division {
  claim result.numbers == numbers

  count = numbers.combinations[0].count
  if numbers.fighter_count == 1 {
    prove every shell in 0..count {
      numbers.pair(shell * shell) == Pair { fighter: 0, me: shell, rival: 0 }
    } by {
      numbering.pairs_read_back(numbers, Pair { fighter: 0, me: shell, rival: 0 })
    }

    // A pair whose rival is the higher is a mirror image. Each run is a shell of the numbering.
    return Division {
      numbers,
      rival_counts: List.filled_by(count, me => me + 1),
      run_starts: List.filled_by(count + 1, shell => shell * shell),
    }
  }

  pairs = numbers.pair_count()
  Division {
    numbers,
    rival_counts: List.filled(count, numbers.combinations[1].count),
    run_starts: List.filled_by(pairs.ceil_div(run_size) + 1, run => min(run * run_size, pairs)),
  }
}

pub fn Division.run_count(self) -> Size { @run_starts.size - 1 }

pub inline fn Division.first_matchup(self, run: Size) -> Pair {
  proved require run < @run_count()
  claim is_matchup(@numbers, result) and @numbers.pair_id(result) == @run_starts[run]

  // The first fighter sees every matchup. Spelling that out lets the compiler rely on it.
  Pair { ..@numbers.pair(@run_starts[run]), fighter: 0 }
}

pub inline fn Division.matchup_after(self, pair: Pair) -> Pair {
  spec next_id = @numbers.pair_id(@numbers.mirrored(pair)) + 1

  proved require is_matchup(@numbers, pair) and next_id < @numbers.pair_count()
  claim is_matchup(@numbers, result) and @numbers.pair_id(result) == next_id

  if pair.rival + 1 < @rival_counts[pair.me] {
    Pair { fighter: 0, me: pair.me, rival: pair.rival + 1 }
  } else {
    Pair { fighter: 0, me: pair.me + 1, rival: 0 }
  }
}

pub spec fn is_matchup(numbers: Numbering, pair: Pair) -> Bool {
  numbers.has_pair(pair) and numbers.pair_id(pair) <= numbers.pair_id(numbers.mirrored(pair))
}

spec fn has_every_matchup(numbers: Numbering, rival_counts: [Int]) -> Bool {
  rival_counts.size == numbers.combinations[0].count and every me, count in rival_counts {
    count == if numbers.fighter_count == 1 { me + 1 } else { numbers.combinations[1].count }
  }
}

// The runs go from the first pair to the last. None is empty, and each begins with a matchup.
spec fn has_every_pair(numbers: Numbering, starts: [Int]) -> Bool {
  starts.size > 1
    and starts[0] == 0
    and starts[starts.size - 1] == numbers.pair_count()
    and every run in 0..starts.size - 1 {
      0 <= starts[run] < starts[run + 1] <= numbers.pair_count()
        and is_matchup(numbers, numbers.pair(starts[run]))
    }
}

// A mirror image that's a pair of its own comes next, in the same run.
pub proof fn no_matchup_is_split(division: Division, run: Size, pair: Pair) {
  spec numbers = division.numbers

  require is_matchup(numbers, pair)
  require run < division.run_count() and numbers.pair_id(pair) < division.run_starts[run + 1]

  spec mirror = numbers.mirrored(pair)
  claim numbers.has_pair(mirror) and numbers.pair_id(mirror) < division.run_starts[run + 1]
  claim mirror == pair or numbers.pair_id(mirror) == numbers.pair_id(pair) + 1

  numbering.pairs_read_back(numbers, mirror)
}

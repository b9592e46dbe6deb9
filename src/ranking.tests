import ./helpers { Run, answers_in }
import ./model

// Each share is a percentage, and the ends of its range.
fn order_of(shares: [(Size, Size, Size)], is_ranked: Bool = true) -> List<Size> {
  ranges = shares.map(((_, fewest, most)) => VoteRange { fewest, most })
  order(Display { step: 5, percents: shares.map(share => share.0) }, ranges, is_ranked)
}

test "a higher percentage goes first, and one of 0% is still listed" {
  shares: List<(Size, Size, Size)> = [(30, 8, 11), (0, 0, 1), (20, 5, 8), (50, 14, 17)]
  expect order_of(shares) == [3, 0, 2, 1]
  expect order_of(shares, is_ranked: false) == [0, 1, 2, 3]
}

test "equal percentages keep their order if their ranges overlap at all" {
  expect order_of([(50, 3, 6), (50, 3, 6)]) == [0, 1]
  expect order_of([(50, 3, 5), (50, 5, 7)]) == [0, 1]
}

test "of equal percentages, a range that's wholly higher goes first" {
  expect order_of([(50, 3, 5), (50, 7, 9)]) == [1, 0]
  expect order_of([(50, 2, 4), (0, 0, 2), (50, 5, 7)]) == [2, 0, 1]
}

test "an option passes one that it overlaps only to get above one that it doesn't" {
  expect order_of([(20, 3, 6), (20, 5, 9), (20, 9, 10), (40, 9, 12)]) == [3, 2, 0, 1]
  expect order_of([(20, 5, 9), (20, 3, 6), (20, 9, 10), (40, 9, 12)]) == [3, 0, 2, 1]
}

test "two options are in the order of their votes, unless the display leaves that open" (
  runs: [Run<1, 10>; 7],
) {
  answers = answers_in(runs, 3)
  for at, update in publish(answers, 3, Policy {}) {
    :shown(shown, ranges, _) = update else continue
    votes = model.tally_of(3, answers[..at + 1])
    ranked = order(shown, ranges, is_ranked: true)
    expect ranked.sorted() == [0, 1, 2]
    for place, upper in ranked {
      for lower in ranked[place + 1..] {
        is_open = shown.percents[upper] == shown.percents[lower]
          and max(ranges[upper].fewest, ranges[lower].fewest)
            <= min(ranges[upper].most, ranges[lower].most)
        expect is_open or (-votes[upper], upper) < (-votes[lower], lower)
      }
    }
  }
}

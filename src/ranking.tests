import ./display { Display }
import ./model { tally_of }
import ./publisher { Policy, publish }

// Each share is a percentage, and the ends of its range.
fn showing(shares: [(Size, Size, Size)]) -> Update {
  ranges = shares.map(((_, fewest, most)) => VoteRange { fewest, most })
  :shown(Display { step: 5, percents: shares.map(share => share.0) }, ranges, none)
}

test "a higher percentage goes first, and one of 0% is still listed" {
  update = showing([(30, 8, 11), (0, 0, 1), (20, 5, 8), (50, 14, 17)])
  expect order(update, is_ranked: true) == [3, 0, 2, 1]
  expect order(update, is_ranked: false) == [0, 1, 2, 3]
}

test "equal percentages keep their order if their ranges overlap at all" {
  expect order(showing([(50, 3, 6), (50, 3, 6)]), is_ranked: true) == [0, 1]
  expect order(showing([(50, 3, 5), (50, 5, 7)]), is_ranked: true) == [0, 1]
}

test "of equal percentages, a range that's wholly higher goes first" {
  expect order(showing([(50, 3, 5), (50, 7, 9)]), is_ranked: true) == [1, 0]
  expect order(showing([(50, 2, 4), (0, 0, 2), (50, 5, 7)]), is_ranked: true) == [2, 0, 1]
}

test "an option passes one that it overlaps only to get above one that it doesn't" {
  expect order(showing([(20, 3, 6), (20, 5, 9), (20, 9, 10), (40, 9, 12)]), is_ranked: true)
    == [3, 2, 0, 1]
  expect order(showing([(20, 5, 9), (20, 3, 6), (20, 9, 10), (40, 9, 12)]), is_ranked: true)
    == [3, 0, 2, 1]
}

// Long runs of one answer let an option overtake another.
data Run { answer: Answer, length: RunLength }
type Answer = Size where it < 3
type RunLength = Size where 1 <= it <= 10

test "two options are in the order of their votes, unless the display leaves that open" (
  runs: [Run; 7],
) {
  answers = runs.flat_map(run => List.filled(run.length, Size(run.answer)))
  for at, update in publish(answers, 3, Policy {}) {
    :shown(shown, ranges, _) = update else continue
    votes = tally_of(3, answers[..at + 1])
    ranked = order(update, is_ranked: true)
    expect ranked.sorted() == [0, 1, 2]
    for place, upper in ranked {
      for lower in ranked[place + 1..] {
        is_open = shown.percents[upper] == shown.percents[lower]
          and max(ranges[upper].fewest, ranges[lower].fewest)
            <= min(ranges[upper].most, ranges[lower].most)
        expect is_open or (-votes[upper], upper) < (-votes[lower], lower)
      }
    }
  }
}

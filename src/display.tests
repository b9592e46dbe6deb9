test "the list of steps has exactly the sizes that are allowed" {
  for size in -1..=101 {
    expect steps.any(step => step == size) == (Step.of(size) is not none)
  }
}

test "exact shares are shown as they are" {
  expect round([8, 12], 5).percents == [40, 60]
  expect round([0, 7, 0], 50).percents == [0, 100, 0]
}

test "the steps that are left over go to the largest remainders" {
  expect round([1, 2, 4], 10).percents == [10, 30, 60]
  expect round([4, 1], 50).percents == [100, 0]
}

test "a tie goes to the earlier option" {
  expect round([1, 1, 1], 1).percents == [34, 33, 33]
  expect round([1, 3], 50).percents == [50, 50]
  expect round([3, 1], 50).percents == [100, 0]
}

test "a display totals 100, is within a step of the truth, and keeps the order" (
  first: u8,
  others: List<u8>,
  step: Step,
) {
  tally: Tally = ([Int(first) + 1] + others.map(votes => Int(votes))).map(votes => Size(votes))
  voters = tally.sum()
  percents = round(tally, step).percents
  expect percents.sum() == 100
  for option, votes in tally {
    expect percents[option] % step == 0
    expect (percents[option] * voters - 100 * votes).abs() < step * voters
    for other, fewer in tally {
      if fewer < votes { expect percents[other] <= percents[option] }
    }
  }
}

// Rounds a poll's counts to the percentages that the audience sees.

// The percentages on a display are multiples of its step. It divides 100, so that they can
// total 100.
pub type Step = Int where 1 <= it <= 50 and 100 % it == 0, "has to be 1, 2, 4, 5, 10, 20, 25 or 50"

pub const steps: List<Step> = [1, 2, 4, 5, 10, 20, 25, 50]

// The number of votes for each option.
pub type Tally = List<Size>

pub data Display { step: Step, percents: List<Size> }

// Rounds by largest remainder: every share is rounded down, and the steps that are left over go to
// the options that lost the most. Of two that lost the same, the earlier one is served first.
pub fn round(tally: [Size], step: Step) -> Display {
  require tally.sum() > 0

  voters = tally.sum()
  var percents = tally.map(votes => Size(100 * votes / (step * voters) * step))
  var missing = 100 - percents.sum()
  while missing > 0 {
    percents[most_understated(tally, voters, percents)] += step
    missing -= step
  }

  Display { step, percents }
}

fn most_understated(tally: [Size], voters: Int, percents: [Size]) -> Size {
  var found = 0
  for option in 1..tally.size {
    if 100 * tally[option] - percents[option] * voters
        > 100 * tally[found] - percents[found] * voters {
      found = option
    }
  }

  found
}

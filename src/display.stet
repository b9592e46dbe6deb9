// Rounds a poll's counts to the percentages that the audience sees.
part proofs/display

// The percentages on a display are multiples of its step. It divides 100, so that they can
// total 100.
pub type Step = Int where 1 <= it <= 50 and 100 % it == 0, "has to be 1, 2, 4, 5, 10, 20, 25 or 50"

pub const steps: List<Step> = [1, 2, 4, 5, 10, 20, 25, 50]

// The number of votes for each option.
pub type Tally = List<Size>

pub data Display { step: Step, percents: List<Size> }

// How far an option's percentage is below its true share, multiplied by the number of voters.
pub spec fn shortfall(tally: [Int], percents: [Int], option: Int) -> Int {
  require 0 <= option < tally.size, option < percents.size

  100 * tally[option] - percents[option] * tally.sum()
}

// No step would be better spent on another option, and where it's a tie the earlier one has it.
pub spec fn is_fair(tally: [Int], percents: [Int], step: Int) -> Bool {
  percents.size == tally.size and every owed in 0..tally.size {
    every served in 0..tally.size {
      gap = shortfall(tally, percents, owed) - shortfall(tally, percents, served)
      gap < step * tally.sum() or (gap == step * tally.sum() and served < owed)
    }
  }
}

pub spec fn is_within_a_step(tally: [Int], percents: [Int], step: Int) -> Bool {
  percents.size == tally.size and every option in 0..tally.size {
    -step * tally.sum() < shortfall(tally, percents, option) < step * tally.sum()
  }
}

pub spec fn keeps_order(tally: [Int], percents: [Int]) -> Bool {
  percents.size == tally.size and every more in 0..tally.size {
    every fewer in 0..tally.size {
      if tally[more] > tally[fewer] { percents[more] >= percents[fewer] }
    }
  }
}

// Says that this is how the tally is displayed at that step.
pub spec fn rounds_to(tally: [Int], shown: Display) -> Bool {
  shown.percents.sum() == 100
    and (every percent in shown.percents { percent % shown.step == 0 })
    and is_fair(tally, shown.percents, shown.step)
}

// So a tally that `rounds_to` a display would really have been shown that way.
pub proof fn only_one_rounding(tally: [Int], first: Display, second: Display) {
  require tally.sum() > 0, first.step == second.step
  require rounds_to(tally, first), rounds_to(tally, second)
  claim first == second

  prove every option in 0..tally.size { first.percents[option] == second.percents[option] } by {
    never_higher(tally, first, second, option)
    never_higher(tally, second, first, option)
  }
}

// Rounds by largest remainder: every share is rounded down, and the steps that are left over go to
// the options that lost the most. Of two that lost the same, the earlier one is served first.
pub fn round(tally: [Size], step: Step) -> Display {
  require 0 < tally.sum() <= Size.largest()
  claim never panics
  claim result.step == step and rounds_to(tally, result)
  claim is_within_a_step(tally, result.percents, step)
  claim keeps_order(tally, result.percents)

  voters = tally.sum()
  var percents = tally.map(votes => Size(100 * votes / (step * voters) * step))
  proof scaled_sums(percents, voters, tally, 100)
  prove percents.sum() <= 100
  prove every count in 0..=percents.size { 0 <= percents[..count].sum() <= 100 }
  var missing = 100 - percents.sum()
  proof sum_of_multiples(percents, step)
  proof add_multiples(100, percents.sum(), step)
  while missing > 0 {
    invariant percents.size == tally.size and missing == 100 - percents.sum()
    invariant missing >= 0 and missing % step == 0
    invariant every percent in percents { percent % step == 0 }
    invariant is_fair(tally, percents, step) and is_within_a_step(tally, percents, step)

    proof one_is_understated(tally, percents)
    prove every option in 0..percents.size { percents[option] <= 100 } by {
      part_of_sum(percents, option)
    }

    percents[most_understated(tally, voters, percents)] += step
    missing -= step
  }

  proof fair_keeps_order(tally, Display { step, percents })
  Display { step, percents }
}

fn most_understated(tally: [Size], voters: Int, percents: [Size]) -> Size {
  require tally.size > 0, percents.size == tally.size
  proved require voters == tally.sum() <= Size.largest()
  proved require every percent in percents { percent <= 100 }
  claim never panics
  claim result < tally.size
  claim every option in 0..tally.size {
    gap = shortfall(tally, percents, result) - shortfall(tally, percents, option)
    gap > 0 or (gap == 0 and result <= option)
  }

  var found = 0
  for option in 1..tally.size {
    invariant 0 <= found < option
    invariant every earlier in 0..option {
      gap = shortfall(tally, percents, found) - shortfall(tally, percents, earlier)
      gap > 0 or (gap == 0 and found <= earlier)
    }

    if 100 * tally[option] - percents[option] * voters
        > 100 * tally[found] - percents[found] * voters {
      found = option
    }
  }

  found
}

part of display

proof fn scaled_sums(low: [Int], low_scale: Int, high: [Int], high_scale: Int) {
  require low.size == high.size
  require every at in 0..low.size { low[at] * low_scale <= high[at] * high_scale }
  claim low.sum() * low_scale <= high.sum() * high_scale

  if low.size > 0 {
    scaled_sums(low[..low.size - 1], low_scale, high[..high.size - 1], high_scale)
  }
}

proof fn sum_of_multiples(percents: [Int], step: Step) {
  require every percent in percents { percent % step == 0 }
  claim percents.sum() % step == 0

  if percents.size > 0 { sum_of_multiples(percents[..percents.size - 1], step) }
}

proof fn add_multiples(a: Int, b: Int, step: Step) {
  require a % step == 0, b % step == 0
  claim (a + b) % step == 0 and (a - b) % step == 0
}

// While the percentages total less than 100, one of them is below its true share.
proof fn one_is_understated(tally: [Int], percents: [Int]) {
  require percents.size == tally.size, tally.sum() > 0, percents.sum() < 100
  claim any option in 0..tally.size { shortfall(tally, percents, option) > 0 }

  if every option in 0..tally.size { shortfall(tally, percents, option) <= 0 } {
    scaled_sums(tally, 100, percents, tally.sum())
  }
}

pub proof fn a_step_apart(low: Int, high: Int, step: Step, voters: Int) {
  require low % step == 0, high % step == 0, voters > 0
  claim if low < high { high * voters - low * voters >= step * voters }
}

proof fn fair_keeps_order(tally: [Int], shown: Display) {
  require rounds_to(tally, shown), tally.sum() > 0
  claim keeps_order(tally, shown.percents)

  percents = shown.percents
  prove every more in 0..tally.size {
    every fewer in 0..tally.size {
      if tally[more] > tally[fewer] { percents[more] >= percents[fewer] }
    }
  } by {
    a_step_apart(percents[more], percents[fewer], shown.step, tally.sum())
  }
}

// If two lists have the same sum, and the first is higher somewhere, then it's lower somewhere
// else.
proof fn lower_elsewhere(first: [Int], second: [Int], higher_at: Int) {
  require first.size == second.size, first.sum() == second.sum()
  require 0 <= higher_at < first.size, first[higher_at] > second[higher_at]
  claim any at in 0..first.size { first[at] < second[at] }
}

proof fn never_higher(tally: [Int], first: Display, second: Display, option: Int) {
  require tally.sum() > 0, first.step == second.step, 0 <= option < tally.size
  require rounds_to(tally, first), rounds_to(tally, second)
  claim first.percents[option] <= second.percents[option]

  if first.percents[option] > second.percents[option] {
    lower_elsewhere(first.percents, second.percents, option)
    a_step_apart(second.percents[option], first.percents[option], first.step, tally.sum())
    prove every other in 0..tally.size { first.percents[other] >= second.percents[other] } by {
      a_step_apart(first.percents[other], second.percents[other], first.step, tally.sum())
    }
  }
}

pub proof fn part_of_sum(counts: [Size], at: Int) {
  require 0 <= at < counts.size
  claim counts[at] <= counts.sum()
}

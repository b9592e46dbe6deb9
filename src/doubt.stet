// Says what it means for an answer to be in doubt. This is only used by claims and proofs.
//
// A `sequence` has an item for each voter: the display that followed that answer, or none if the
// update was withheld.
part proofs/doubt

import ./display { Display, Tally, rounds_to }

// A voter's answer. Voters and options are both numbered from 0.
pub spec data Vote { voter: Int, option: Int }

// One way that the class could have answered. The options on offer are a `Ballot`.
pub spec data Poll { answers: List<Int> }

pub spec fn tally_of(answers: [Int], option_count: Size) -> [Int] {
  claim result.size == option_count

  range_list(0, option_count).map(option => answers.count_of(option))
}

// These answers round to every one of the displays.
pub spec fn fits(answers: [Int], option_count: Size, sequence: [Display?]) -> Bool {
  answers.size == sequence.size
    and (every answer in answers { 0 <= answer < option_count })
    and every at in 0..sequence.size {
      if sequence[at] is some(shown) { rounds_to(tally_of(answers[..at + 1], option_count), shown) }
    }
}

pub spec fn has_vote(answers: [Int], voter: Int, option: Int) -> Bool {
  0 <= voter < answers.size and answers[voter] == option
}

// The displays could have come from a class in which the voter didn't choose that option.
pub spec fn is_deniable(option_count: Size, sequence: [Display?], voter: Int, option: Int) -> Bool {
  any poll: Poll {
    fits(poll.answers, option_count, sequence) and not has_vote(poll.answers, voter, option)
  }
}

// The same, for a classmate who knows their own vote.
pub spec fn is_deniable_to(
  own: Vote,
  option_count: Size,
  sequence: [Display?],
  voter: Int,
  option: Int,
) -> Bool {
  any poll: Poll {
    fits(poll.answers, option_count, sequence)
      and has_vote(poll.answers, own.voter, own.option)
      and not has_vote(poll.answers, voter, option)
  }
}

// If these were the real answers, the displays would make the voter's certain, either to someone
// who knows no answers or to one classmate who knows their own.
pub spec fn is_exposed(
  answers: [Int],
  option_count: Size,
  sequence: [Display?],
  voter: Int,
) -> Bool {
  if not (0 <= voter < answers.size) { return false }

  not is_deniable(option_count, sequence, voter, answers[voter])
    or any classmate in 0..answers.size {
      own = Vote { voter: classmate, option: answers[classmate] }
      classmate != voter and not is_deniable_to(own, option_count, sequence, voter, answers[voter])
    }
}

// However the class answered, these displays leave each answer in doubt.
pub spec fn hides_every_vote(option_count: Size, sequence: [Display?]) -> Bool {
  every poll: Poll {
    if fits(poll.answers, option_count, sequence) {
      every voter in 0..sequence.size {
        not is_exposed(poll.answers, option_count, sequence, voter)
      }
    }
  }
}

// If the latest update were shown with this step, one of the displays that could appear would
// expose this voter, in some class that fits it.
pub spec fn could_reveal(option_count: Size, sequence: [Display?], step: Int, voter: Int) -> Bool {
  0 <= voter < sequence.size and any shown: Display {
    shown.step == step and any poll: Poll {
      fits(poll.answers, option_count, showing(sequence, shown))
        and is_exposed(poll.answers, option_count, showing(sequence, shown), voter)
    }
  }
}

// Of the voters whom the step could reveal, this is the highest-numbered.
pub spec fn is_last_at_risk(
  option_count: Size,
  sequence: [Display?],
  step: Int,
  voter: Int,
) -> Bool {
  could_reveal(option_count, sequence, step, voter) and every later in voter + 1..sequence.size {
    not could_reveal(option_count, sequence, step, later)
  }
}

pub spec fn is_risky(option_count: Size, sequence: [Display?], step: Int) -> Bool {
  any voter in 0..sequence.size { could_reveal(option_count, sequence, step, voter) }
}

// In some poll that fits the displays, the option has this many votes.
pub spec fn could_have(option_count: Size, sequence: [Display?], option: Int, votes: Int) -> Bool {
  any poll: Poll {
    fits(poll.answers, option_count, sequence) and poll.answers.count_of(option) == votes
  }
}

// In every poll that fits the displays, the option's votes are in this range.
pub spec fn must_have(
  option_count: Size,
  sequence: [Display?],
  option: Int,
  fewest: Int,
  most: Int,
) -> Bool {
  every poll: Poll {
    if fits(poll.answers, option_count, sequence) {
      fewest <= poll.answers.count_of(option) <= most
    }
  }
}

// Some poll that fits the displays has this tally.
pub spec fn is_possible(tally: [Int], option_count: Size, sequence: [Display?]) -> Bool {
  any poll: Poll {
    fits(poll.answers, option_count, sequence) and tally_of(poll.answers, option_count) == tally
  }
}

// The tallies that fit the displays have more than `max_counts` counts between them.
pub spec fn has_too_many_counts(option_count: Size, sequence: [Display?], max_counts: Int) -> Bool {
  any tallies: List<Tally> {
    tallies.all_distinct(tally => tally)
      and (every tally in tallies { is_possible(tally, option_count, sequence) })
      and tallies.size * option_count > max(max_counts, 0)
  }
}

pub spec fn with_vote(tally: [Int], option: Int) -> [Int] {
  require 0 <= option < tally.size

  tally.with_item_at(option, tally[option] + 1)
}

// The sequence after the latest update has been shown.
pub spec fn showing(sequence: [Display?], shown: Display) -> [Display?] {
  require sequence.size > 0

  sequence.with_item_at(sequence.size - 1, shown)
}

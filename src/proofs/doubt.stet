part of doubt

pub proof fn tally_grows(answers: [Int], option_count: Size, chosen: Int) {
  require 0 <= chosen < option_count
  claim tally_of(answers + [chosen], option_count)
    == with_vote(tally_of(answers, option_count), chosen)
}

pub proof fn still_fits(answers: [Int], option_count: Size, sequence: [Display?], chosen: Int) {
  require fits(answers, option_count, sequence), 0 <= chosen < option_count
  claim fits(answers + [chosen], option_count, sequence + [none])
}

pub proof fn fitted_before(answers: [Int], option_count: Size, sequence: [Display?]) {
  require fits(answers, option_count, sequence + [none])
  claim fits(answers[..sequence.size], option_count, sequence)
}

pub proof fn fits_shown(answers: [Int], option_count: Size, sequence: [Display?], shown: Display) {
  require sequence.size > 0, sequence[sequence.size - 1] is none
  claim fits(answers, option_count, showing(sequence, shown))
    == (fits(answers, option_count, sequence) and rounds_to(tally_of(answers, option_count), shown))
}

pub proof fn tally_adds_up(answers: [Int], option_count: Size) {
  require every answer in answers { 0 <= answer < option_count }
  claim tally_of(answers, option_count).sum() == answers.size

  if answers.last() is some(last) {
    earlier = answers[..answers.size - 1]
    tally_adds_up(earlier, option_count)
    tally_grows(earlier, option_count, last)
  }
}

pub proof fn possible_after_vote(
  tally: [Int],
  option_count: Size,
  sequence: [Display?],
  chosen: Int,
) {
  require is_possible(tally, option_count, sequence), 0 <= chosen < option_count
  claim is_possible(with_vote(tally, chosen), option_count, sequence + [none])

  prove every poll: Poll {
    if fits(poll.answers, option_count, sequence)
        and tally_of(poll.answers, option_count) == tally {
      is_possible(with_vote(tally, chosen), option_count, sequence + [none])
    }
  } by {
    longer = Poll { answers: poll.answers + [chosen] }
    still_fits(poll.answers, option_count, sequence, chosen)
    tally_grows(poll.answers, option_count, chosen)
    is_witness(longer, option_count, sequence + [none])
  }
}

pub proof fn possible_after_showing(
  tally: [Int],
  option_count: Size,
  sequence: [Display?],
  shown: Display,
) {
  require sequence.size > 0, is_possible(tally, option_count, sequence), rounds_to(tally, shown)
  claim is_possible(tally, option_count, showing(sequence, shown))
}

pub proof fn is_witness(poll: Poll, option_count: Size, sequence: [Display?]) {
  require fits(poll.answers, option_count, sequence)
  claim is_possible(tally_of(poll.answers, option_count), option_count, sequence)
}

proof fn denies(
  poll: Poll,
  own: Vote,
  option_count: Size,
  sequence: [Display?],
  voter: Int,
  option: Int,
) {
  require fits(poll.answers, option_count, sequence), not has_vote(poll.answers, voter, option)
  claim is_deniable(option_count, sequence, voter, option)
  claim if has_vote(poll.answers, own.voter, own.option) {
    is_deniable_to(own, option_count, sequence, voter, option)
  }
}

// A withheld update leaves the new voter free to have chosen anything.
proof fn deniable_after_withholding(
  answers: [Int],
  option_count: Size,
  sequence: [Display?],
  voter: Int,
  own: Vote,
) {
  require option_count >= 2,
    hides_every_vote(option_count, sequence),
    fits(answers, option_count, sequence + [none])
  require 0 <= voter < answers.size, has_vote(answers, own.voter, own.option)
  claim is_deniable(option_count, sequence + [none], voter, answers[voter])
  claim own.voter == voter
    or is_deniable_to(own, option_count, sequence + [none], voter, answers[voter])

  earlier = Poll { answers: answers[..sequence.size] }
  newest = answers[sequence.size]
  fitted_before(answers, option_count, sequence)
  if voter == sequence.size {
    other = if newest == 0 { 1 } else { 0 }
    still_fits(earlier.answers, option_count, sequence, other)
    denies(
      Poll { answers: earlier.answers + [other] },
      own,
      option_count,
      sequence + [none],
      voter,
      newest,
    )
  } else {
    prove not is_exposed(earlier.answers, option_count, sequence, voter)
    prove every poll: Poll {
      if fits(poll.answers, option_count, sequence)
          and not has_vote(poll.answers, voter, answers[voter]) {
        is_deniable(option_count, sequence + [none], voter, answers[voter])
          and if own.voter == sequence.size or has_vote(poll.answers, own.voter, own.option) {
            is_deniable_to(own, option_count, sequence + [none], voter, answers[voter])
          }
      }
    } by {
      still_fits(poll.answers, option_count, sequence, newest)
      denies(
        Poll { answers: poll.answers + [newest] },
        own,
        option_count,
        sequence + [none],
        voter,
        answers[voter],
      )
    }

    prove is_deniable(option_count, sequence, voter, answers[voter])
    if own.voter != voter and own.voter < sequence.size {
      prove own == Vote { voter: own.voter, option: earlier.answers[own.voter] }
      prove is_deniable_to(own, option_count, sequence, voter, answers[voter])
    }
  }
}

pub proof fn hidden_after_withholding(option_count: Size, sequence: [Display?]) {
  require option_count >= 2, hides_every_vote(option_count, sequence)
  claim hides_every_vote(option_count, sequence + [none])

  prove every poll: Poll {
    if fits(poll.answers, option_count, sequence + [none]) {
      every voter in 0..poll.answers.size {
        not is_exposed(poll.answers, option_count, sequence + [none], voter)
      }
    }
  } by {
    prove every voter in 0..poll.answers.size {
      not is_exposed(poll.answers, option_count, sequence + [none], voter)
    } by {
      deniable_after_withholding(poll.answers, option_count, sequence, voter, Vote {
        voter,
        option: poll.answers[voter],
      })

      prove every classmate in 0..poll.answers.size {
        classmate == voter
          or is_deniable_to(
            Vote { voter: classmate, option: poll.answers[classmate] },
            option_count,
            sequence + [none],
            voter,
            poll.answers[voter],
          )
      } by {
        deniable_after_withholding(poll.answers, option_count, sequence, voter, Vote {
          voter: classmate,
          option: poll.answers[classmate],
        })
      }
    }
  }
}

pub proof fn hidden_after_showing(option_count: Size, sequence: [Display?], shown: Display) {
  require sequence.size > 0, not is_risky(option_count, sequence, shown.step)
  claim hides_every_vote(option_count, showing(sequence, shown))
}

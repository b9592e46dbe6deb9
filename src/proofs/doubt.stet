part of doubt

pub proof fn tally_grows(answers: [Int], option_count: Size, chosen: Int) {
  require 0 <= chosen < option_count
  claim tally_of(answers + [chosen], option_count)
    == with_vote(tally_of(answers, option_count), chosen)
}

proof fn still_fits(answers: [Int], option_count: Size, screens: [Display?], chosen: Int) {
  require fits(answers, option_count, screens), 0 <= chosen < option_count
  claim fits(answers + [chosen], option_count, screens + [none])
}

proof fn denies(poll: Poll, option_count: Size, screens: [Display?], voter: Int, option: Int) {
  require fits(poll.answers, option_count, screens), not has_vote(poll.answers, voter, option)
  claim is_deniable(option_count, screens, voter, option)
  claim is_deniable_given(
    tally_of(poll.answers, option_count),
    option_count,
    screens,
    voter,
    option,
  )
}

pub proof fn deniable_after_withholding(
  option_count: Size,
  screens: [Display?],
  voter: Int,
  option: Int,
) {
  require option_count >= 2, is_deniable(option_count, screens, voter, option)
  claim is_deniable(option_count, screens + [none], voter, option)

  other = if option == 0 { 1 } else { 0 }
  prove every poll: Poll {
    if fits(poll.answers, option_count, screens) and not has_vote(poll.answers, voter, option) {
      is_deniable(option_count, screens + [none], voter, option)
    }
  } by {
    still_fits(poll.answers, option_count, screens, other)
    denies(Poll { answers: poll.answers + [other] }, option_count, screens + [none], voter, option)
  }
}

pub proof fn deniable_after_vote(
  tally: [Int],
  option_count: Size,
  screens: [Display?],
  voter: Int,
  option: Int,
  chosen: Int,
) {
  require tally.size == option_count, 0 <= chosen < option_count
  require is_deniable_given(tally, option_count, screens, voter, option)
  require voter != screens.size or option != chosen
  claim is_deniable_given(with_vote(tally, chosen), option_count, screens + [none], voter, option)

  prove every poll: Poll {
    if fits(poll.answers, option_count, screens)
        and not has_vote(poll.answers, voter, option)
        and tally_of(poll.answers, option_count) == tally {
      is_deniable_given(with_vote(tally, chosen), option_count, screens + [none], voter, option)
    }
  } by {
    still_fits(poll.answers, option_count, screens, chosen)
    tally_grows(poll.answers, option_count, chosen)
    denies(Poll { answers: poll.answers + [chosen] }, option_count, screens + [none], voter, option)
  }
}

pub proof fn tally_adds_up(answers: [Int], option_count: Size) {
  require every answer in answers { 0 <= answer < option_count }
  claim tally_of(answers, option_count).sum() == answers.size

  if answers.last() is some(last) {
    earlier = answers[..answers.size - 1]
    tally_adds_up(earlier, option_count)
    tally_grows(earlier, option_count, last)
  }
}

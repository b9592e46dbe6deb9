part of doubt

pub proof fn tally_grows(answers: [Int], option_count: Size, chosen: Int) {
  require 0 <= chosen < option_count
  claim tally_of(answers + [chosen], option_count)
    == with_vote(tally_of(answers, option_count), chosen)
}

pub proof fn still_fits(answers: [Int], option_count: Size, screens: [Display?], chosen: Int) {
  require fits(answers, option_count, screens), 0 <= chosen < option_count
  claim fits(answers + [chosen], option_count, screens + [none])
}

pub proof fn tally_adds_up(answers: [Int], option_count: Size) {
  require every answer in answers { 0 <= answer < option_count }
  claim tally_of(answers, option_count).sum() == answers.size

  if answers.last() is some(last) {
    earlier = answers[..answers.size - 1]
    tally_adds_up(earlier, option_count)
    tally_grows(earlier, option_count, last)
  }
}

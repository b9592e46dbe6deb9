part of publisher

// The screens so far are true to the answers, and give none of them away.
spec fn is_sound(answers: [Int], option_count: Size, screens: [Display?]) -> Bool {
  screens.size <= answers.size
    and fits(answers[..screens.size], option_count, screens)
    and hides_every_vote(option_count, screens)
}

proof fn hidden_at_first(option_count: Size) { claim hides_every_vote(option_count, []) }

proof fn sound_after_withholding(answers: [Int], option_count: Size, screens: [Display?]) {
  require option_count >= 2, every answer in answers { 0 <= answer < option_count }
  require is_sound(answers, option_count, screens), screens.size < answers.size
  claim is_sound(answers, option_count, screens + [none])

  prove every vote: Vote {
    doubt.is_deniable(option_count, screens + [none], vote.voter, vote.option)
  } by {
    doubt.deniable_after_withholding(option_count, screens, vote.voter, vote.option)
  }
}

// `all` is `screens`, with every remaining update withheld.
proof fn sound_at_the_end(
  answers: [Size],
  option_count: Size,
  screens: [Display?],
  all: [Display?],
) {
  require option_count >= 2, every answer in answers { answer < option_count }
  require is_sound(answers, option_count, screens), all.size == answers.size <= 1 << 56
  require all[..screens.size] == screens, every at in screens.size..all.size { all[at] is none }
  claim fits(answers, option_count, all)
  claim every voter in 0..answers.size {
    any other: Poll {
      fits(other.answers, option_count, all) and other.answers[voter] != answers[voter]
    }
  }

  decreases all.size - screens.size

  if screens.size < all.size {
    sound_after_withholding(answers, option_count, screens)
    prove all[..screens.size + 1] == screens + [none]
    sound_at_the_end(answers, option_count, screens + [none], all)
  } else {
    prove all == screens and answers[..screens.size] == answers
    prove every voter in 0..answers.size {
      any other: Poll {
        fits(other.answers, option_count, all) and other.answers[voter] != answers[voter]
      }
    } by {
      vote = Vote { voter, option: answers[voter] }
      prove doubt.is_deniable(option_count, all, vote.voter, vote.option)
    }
  }
}

// `screen` describes the latest of the displays.
spec fn is_up(screen: Screen?, screens: [Display?], policy: Policy) -> Bool {
  up = screen else return schedule.counted(screens) == 0
  up.voters == schedule.counted(screens) > 0
    and screens[up.voters - 1] is some(shown)
    and shown.step == up.step >= policy.finest
}

proof fn steps_are_in_order(at: Int) {
  require 0 <= at < display.steps.size
  claim if at == 0 {
    display.steps[at] == 1
  } else {
    schedule.is_next_step(display.steps[at - 1], display.steps[at])
  }
}

proof fn coarser_is_vaguer(screens: [Display?], step: Step) {
  require schedule.is_too_vague(screens, step)
  claim every coarser: Step { coarser < step or schedule.is_too_vague(screens, coarser) }
}

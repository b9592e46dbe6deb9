// What's promised about two runs of `publish`, which its own claims can't compare. Each of these is
// something that a user relies on. The steps that prove them are in proofs/publisher.stet.
part of publisher

// Whatever a voter answered, the class could have had all the same updates without that: the same
// displays, steps, ranges, delays and reasons.
pub proof fn hides_every_answer(answers: [Size], option_count: Size, policy: Policy, voter: Size) {
  require option_count >= 2, every answer in answers { answer < option_count }
  require voter < answers.size <= Size.max_items()

  // `publish` returns unless it runs out of memory.
  claim if publish(answers, option_count, policy) returns updates {
    any other: Poll {
      other.answers.size == answers.size
        and (every answer in other.answers { 0 <= answer < option_count })
        and other.answers[voter] != answers[voter]
        and if publish(other.answers, option_count, policy) returns same { same == updates }
    }
  }

  only_the_displays_matter(answers, option_count, policy)
}

// The same, in a class where any one classmate's answer is as it really was. So that classmate
// can't be certain of the voter's answer, from their own and all the updates.
pub proof fn hides_from_every_classmate(
  answers: [Size],
  option_count: Size,
  policy: Policy,
  voter: Size,
  classmate: Size,
) {
  require option_count >= 2, every answer in answers { answer < option_count }
  require voter < answers.size <= Size.max_items(), classmate < answers.size, classmate != voter
  claim if publish(answers, option_count, policy) returns updates {
    any other: Poll {
      other.answers.size == answers.size
        and (every answer in other.answers { 0 <= answer < option_count })
        and other.answers[classmate] == answers[classmate]
        and other.answers[voter] != answers[voter]
        and if publish(other.answers, option_count, policy) returns same { same == updates }
    }
  }

  only_the_displays_matter(answers, option_count, policy)
}

// Any class that rounds to the same displays gets all the same updates.
pub proof fn tells_only_the_displays(
  answers: [Size],
  other: [Size],
  option_count: Size,
  policy: Policy,
) {
  require option_count >= 2, every answer in answers + other { answer < option_count }
  require answers.size <= Size.max_items()
  claim if fits(other, option_count, sequence_of(publish(answers, option_count, policy))) {
    publish(other, option_count, policy) == publish(answers, option_count, policy)
  }

  first = publish(answers, option_count, policy)
  if fits(other, option_count, sequence_of(first)) {
    same_updates(
      other,
      first,
      publish(other, option_count, policy),
      option_count,
      policy,
      other.size,
    )
  }
}

// Running again on a longer file repeats the earlier updates.
pub proof fn ignores_later_answers(
  answers: [Size],
  count: Size,
  option_count: Size,
  policy: Policy,
) {
  require option_count >= 2, every answer in answers { answer < option_count }
  require count <= answers.size <= Size.max_items()
  claim publish(answers[..count], option_count, policy)
    .is_prefix_of(publish(answers, option_count, policy))

  updates_follow(answers, option_count, policy)
  earlier = publish(answers[..count], option_count, policy)
  same_updates(
    answers,
    earlier,
    publish(answers, option_count, policy),
    option_count,
    policy,
    count,
  )
}

// Steps in the publisher's proofs. What a user may rely on is claimed by `publish`, and in
// promises.stet.
part of publisher

proof fn one_more_update(
  earlier: [Update],
  update: Update,
  answers: [Int],
  answer: Int,
  option_count: Size,
  policy: Policy,
) {
  require are_published(earlier, answers, option_count, policy), 0 <= answer < option_count
  require keeps_rules(update, earlier, option_count, policy)
  require hides_every_vote(option_count, sequence_of(earlier + [update]))
  require if update is :shown(shown, _, _) {
    display.rounds_to(tally_of(answers + [answer], option_count), shown)
  }

  claim are_published(earlier + [update], answers + [answer], option_count, policy)
}

proof fn none_is_exposed(answers: [Size], option_count: Size, sequence: [Display?]) {
  require fits(answers, option_count, sequence), hides_every_vote(option_count, sequence)
  claim every voter in 0..answers.size {
    not doubt.is_exposed(answers, option_count, sequence, voter)
  }
}

// `latest` is the last display in the sequence, or none if it has none.
spec fn is_latest(latest: LatestDisplay?, sequence: [Display?], policy: Policy) -> Bool {
  up = latest else return schedule.counted(sequence) == 0
  up.counted == schedule.counted(sequence) > 0
    and sequence[up.counted - 1] == some(up.shown)
    and up.shown.step >= policy.finest
}

proof fn steps_are_in_order(at: Int) {
  require 0 <= at < display.steps.size
  claim if at == 0 {
    display.steps[at] == 1
  } else {
    schedule.is_next_step(display.steps[at - 1], display.steps[at])
  }
}

proof fn coarser_is_vaguer(sequence: [Display?], step: Step) {
  require schedule.is_too_vague(sequence, step)
  claim every coarser: Step { coarser < step or schedule.is_too_vague(sequence, coarser) }
}

// What `publish` claims of one update, given those before it.
spec fn keeps_rules(update: Update, earlier: [Update], option_count: Size, policy: Policy) -> Bool {
  waiting = sequence_of(earlier) + [none]
  schedule.is_justified(update, option_count, waiting, policy)
    and schedule.gives_up(update) == schedule.must_give_up(earlier, option_count, waiting, policy)
    and has_exact_ranges(update, option_count, sequence_of(earlier + [update]))
}

// The rules leave no choice of update.
proof fn only_one_update(
  tally: [Int],
  first: Update,
  second: Update,
  earlier: [Update],
  option_count: Size,
  policy: Policy,
) {
  require keeps_rules(first, earlier, option_count, policy)
  require keeps_rules(second, earlier, option_count, policy)
  require tally.sum() > 0
  require if first is :shown(shown, _, _) { display.rounds_to(tally, shown) }
  require if second is :shown(shown, _, _) { display.rounds_to(tally, shown) }
  claim first == second

  if first is :shown(shown, ranges, finer)
      and second is :shown(also_shown, also_ranges, also_finer) {
    display.only_one_rounding(tally, shown, also_shown)
  }
}

spec fn all_keep_rules(updates: [Update], option_count: Size, policy: Policy) -> Bool {
  every at, update in updates { keeps_rules(update, updates[..at], option_count, policy) }
}

// These could be the updates for the first few of the answers.
spec fn could_follow(
  updates: [Update],
  answers: [Int],
  option_count: Size,
  policy: Policy,
) -> Bool {
  updates.size <= answers.size
    and fits(answers[..updates.size], option_count, sequence_of(updates))
    and all_keep_rules(updates, option_count, policy)
}

proof fn same_updates(
  answers: [Int],
  first: [Update],
  second: [Update],
  option_count: Size,
  policy: Policy,
  count: Int,
) {
  require 0 <= count <= first.size <= second.size
  require could_follow(first, answers, option_count, policy)
  require could_follow(second, answers, option_count, policy)
  claim first[..count] == second[..count]
  decreases count

  if count > 0 {
    at = count - 1
    same_updates(answers, first, second, option_count, policy, at)
    doubt.tally_adds_up(answers[..count], option_count)
    tally = tally_of(answers[..count], option_count)
    only_one_update(tally, first[at], second[at], first[..at], option_count, policy)
  }
}

// A publisher's updates are those of `publish`, so all that's claimed of that holds for them.
pub proof fn same_as_publish(
  updates: [Update],
  answers: [Size],
  option_count: Size,
  policy: Policy,
) {
  require option_count >= 2, answers.size <= Size.max_items()
  require are_published(updates, answers, option_count, policy)
  claim publish(answers, option_count, policy) == updates

  same_updates(
    answers,
    updates,
    publish(answers, option_count, policy),
    option_count,
    policy,
    answers.size,
  )
}

proof fn updates_follow(answers: [Size], option_count: Size, policy: Policy) {
  require option_count >= 2, every answer in answers { answer < option_count }
  require answers.size <= Size.max_items()
  claim all_keep_rules(publish(answers, option_count, policy), option_count, policy)
}

proof fn only_the_displays_matter(answers: [Size], option_count: Size, policy: Policy) {
  require option_count >= 2, every answer in answers { answer < option_count }
  require answers.size <= Size.max_items()
  claim every other: Poll {
    if publish(answers, option_count, policy) returns updates {
      if fits(other.answers, option_count, sequence_of(updates)) {
        if publish(other.answers, option_count, policy) returns same { same == updates }
      }
    }
  } by {
    if other.answers.size == answers.size
        and (every answer in other.answers { 0 <= answer < option_count }) {
      tells_only_the_displays(answers, other.answers, option_count, policy)
    }
  }
}

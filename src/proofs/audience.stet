part of audience

spec fn lists_all_revealed(option_count: Size, screens: [Display?], revealed: [Vote]) -> Bool {
  every vote: Vote {
    revealed.has(vote) or is_deniable(option_count, screens, vote.voter, vote.option)
  }
}

proof fn certain_after_vote(
  tally: [Int],
  option_count: Size,
  screens: [Display?],
  certain: [Vote],
  new: Vote,
) {
  require lists_all_certain(tally, option_count, screens, certain)
  require new.voter == screens.size, new.option < option_count
  claim lists_all_certain(
    with_vote(tally, new.option),
    option_count,
    screens + [none],
    certain + [new],
  )

  prove every vote: Vote {
    if not (certain + [new]).has(vote) {
      is_deniable_given(
        with_vote(tally, new.option),
        option_count,
        screens + [none],
        vote.voter,
        vote.option,
      )
    }
  } by {
    doubt.deniable_after_vote(tally, option_count, screens, vote.voter, vote.option, new.option)
  }
}

proof fn certain_after_showing(
  tally: [Int],
  option_count: Size,
  screens: [Display?],
  certain: [Vote],
  shown: Display,
) {
  require lists_all_certain(tally, option_count, screens, certain)
  require screens.size > 0, rounds_to(tally, shown)
  claim lists_all_certain(tally, option_count, showing(screens, shown), certain)
  claim lists_all_revealed(option_count, showing(screens, shown), certain)
}

proof fn listed_is_possible(
  tally: [Int],
  option_count: Size,
  screens: [Display?],
  certain: [Vote],
) {
  require lists_all_certain(tally, option_count, screens, certain)
  claim doubt.is_possible(tally, option_count, screens) and tally.sum() == screens.size

  nobody = Vote { voter: 0, option: option_count }
  prove is_deniable_given(tally, option_count, screens, nobody.voter, nobody.option)
  prove every poll: Poll {
    if fits(poll.answers, option_count, screens) {
      tally_of(poll.answers, option_count).sum() == screens.size
    }
  } by {
    doubt.tally_adds_up(poll.answers, option_count)
  }
}

// `add_case` has recorded this way in which the outcome could come about.
spec fn has_case(outcomes: Map<List<Size>, List<Vote>>, outcome: [Int], certain: [Vote]) -> Bool {
  any key, known in outcomes {
    key == outcome and every vote in known { certain.has(vote) }
  }
}

spec fn keeps_cases(
  before: Map<List<Size>, List<Vote>>,
  after: Map<List<Size>, List<Vote>>,
) -> Bool {
  every key, known in before {
    after.get(key) is some(left) and every vote in left { known.has(vote) }
  }
}

proof fn keeps_cases_twice(
  first: Map<List<Size>, List<Vote>>,
  second: Map<List<Size>, List<Vote>>,
  third: Map<List<Size>, List<Vote>>,
) {
  require keeps_cases(first, second), keeps_cases(second, third)
  claim keeps_cases(first, third)
}

// `grown` has a case for the voter's choosing each of the first `options` options after this tally.
spec fn has_successors(
  grown: Map<Tally, List<Vote>>,
  tally: [Int],
  certain: [Vote],
  voter: Size,
  options: Size,
) -> Bool {
  options <= tally.size and every option in 0..options {
    has_case(grown, with_vote(tally, option), certain + [Vote { voter, option }])
  }
}

proof fn keeps_successors(
  before: Map<Tally, List<Vote>>,
  after: Map<Tally, List<Vote>>,
  tally: [Int],
  certain: [Vote],
  voter: Size,
  options: Size,
) {
  require keeps_cases(before, after), has_successors(before, tally, certain, voter, options)
  claim has_successors(after, tally, certain, voter, options)
}

proof fn covered_after_vote(
  tallies: Map<Tally, List<Vote>>,
  grown: Map<Tally, List<Vote>>,
  option_count: Size,
  screens: [Display?],
  voter: Size,
) {
  require covers_every_poll(tallies, option_count, screens), voter == screens.size
  require every tally, certain in tallies {
    has_successors(grown, tally, certain, voter, option_count)
  }

  claim covers_every_poll(grown, option_count, screens + [none])

  prove every poll: Poll {
    if fits(poll.answers, option_count, screens + [none]) {
      covers(grown, tally_of(poll.answers, option_count), poll.answers)
    }
  } by {
    earlier = Poll { answers: poll.answers[..voter] }
    option = poll.answers[voter]
    doubt.tally_grows(earlier.answers, option_count, option)
    prove every tally, certain in tallies {
      if tally == tally_of(earlier.answers, option_count)
          and (every vote in certain { has_vote(earlier.answers, vote.voter, vote.option) }) {
        covers(grown, tally_of(poll.answers, option_count), poll.answers)
      }
    }
  }
}

proof fn covered_after_showing(
  tallies: Map<Tally, List<Vote>>,
  kept: Map<Tally, List<Vote>>,
  option_count: Size,
  screens: [Display?],
  shown: Display,
) {
  require covers_every_poll(tallies, option_count, screens)
  require screens.size > 0, screens[screens.size - 1] is none
  require every tally, certain in tallies {
    if rounds_to(tally, shown) { kept.get(tally) == certain }
  }

  claim covers_every_poll(kept, option_count, showing(screens, shown))
}

spec fn can_appear(option_count: Size, screens: [Display?], shown: Display) -> Bool {
  screens.size > 0 and any poll: Poll { fits(poll.answers, option_count, showing(screens, shown)) }
}

proof fn rounding_can_appear(
  tally: [Int],
  option_count: Size,
  screens: [Display?],
  shown: Display,
) {
  require screens.size > 0, doubt.is_possible(tally, option_count, screens), rounds_to(tally, shown)
  claim can_appear(option_count, screens, shown)
}

// `displays` has a case for the way that this tally is shown.
spec fn has_display_case(
  displays: Map<List<Size>, List<Vote>>,
  tally: [Int],
  certain: [Vote],
  step: Step,
) -> Bool {
  every shown: Display {
    if shown.step == step and rounds_to(tally, shown) {
      has_case(displays, shown.percents, certain)
    }
  }
}

proof fn keeps_display_case(
  before: Map<List<Size>, List<Vote>>,
  after: Map<List<Size>, List<Vote>>,
  tally: [Int],
  certain: [Vote],
  step: Step,
) {
  require keeps_cases(before, after), has_display_case(before, tally, certain, step)
  claim has_display_case(after, tally, certain, step)
}

proof fn listed_votes_are_revealed(
  tallies: Map<Tally, List<Vote>>,
  displays: Map<List<Size>, List<Vote>>,
  option_count: Size,
  screens: [Display?],
  step: Step,
) {
  require screens.size > 0, screens[screens.size - 1] is none
  require covers_every_poll(tallies, option_count, screens)
  require every tally, certain in tallies { has_display_case(displays, tally, certain, step) }
  require every percents, _ in displays {
    can_appear(option_count, screens, Display { step, percents })
  }

  claim every _, revealed in displays {
    every vote in revealed { doubt.could_reveal(option_count, screens, step, vote.voter) }
  }

  prove every percents, revealed in displays {
    every vote in revealed { doubt.could_reveal(option_count, screens, step, vote.voter) }
  } by {
    shown = Display { step, percents }
    prove every poll: Poll {
      if fits(poll.answers, option_count, showing(screens, shown)) {
        has_vote(poll.answers, vote.voter, vote.option)
      }
    }
  }
}

proof fn safe_is_not_risky(audience: Audience, step: Step) {
  require audience.is_waiting(), audience.is_safe(step)
  claim not doubt.is_risky(audience.option_count, audience.screens, step)
}

proof fn too_many_listed(
  tallies: Map<Tally, List<Vote>>,
  option_count: Size,
  screens: [Display?],
  max_counts: Int,
) {
  require every tally, certain in tallies {
    lists_all_certain(tally, option_count, screens, certain)
  }

  require tallies.size * option_count > max(max_counts, 0)
  claim doubt.has_too_many_counts(option_count, screens, max_counts)

  prove every tally, certain in tallies { doubt.is_possible(tally, option_count, screens) } by {
    listed_is_possible(tally, option_count, screens, certain)
  }

  keys = tallies.keys()
  prove keys.all_distinct(tally => tally)
  prove every tally in keys { doubt.is_possible(tally, option_count, screens) }
}

proof fn few_enough_listed(
  tallies: Map<Tally, List<Vote>>,
  option_count: Size,
  screens: [Display?],
  max_counts: Int,
) {
  require covers_every_poll(tallies, option_count, screens)
  require tallies.size * option_count <= max(max_counts, 0)
  claim not doubt.has_too_many_counts(option_count, screens, max_counts)

  prove every possible: List<Tally> {
    if possible.all_distinct(tally => tally)
        and (every tally in possible { doubt.is_possible(tally, option_count, screens) }) {
      possible.size * option_count <= tallies.size * option_count
    }
  } by {
    pigeonhole(possible, tally => tally, tallies.keys())
  }
}

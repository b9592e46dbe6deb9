part of audience

spec fn lists_all_revealed(option_count: Size, screens: [Display?], revealed: [Vote]) -> Bool {
  every vote: Vote {
    revealed.has(vote) or is_deniable(option_count, screens, vote.voter, vote.option)
  }
}

proof fn certain_after_vote(
  tally: [Int],
  option_count: Size,
  screens: [Display?],
  certain: [Vote],
  new: Vote,
) {
  require lists_all_certain(tally, option_count, screens, certain)
  require new.voter == screens.size, new.option < option_count
  claim lists_all_certain(
    with_vote(tally, new.option),
    option_count,
    screens + [none],
    certain + [new],
  )

  prove every vote: Vote {
    if not (certain + [new]).has(vote) {
      is_deniable_given(
        with_vote(tally, new.option),
        option_count,
        screens + [none],
        vote.voter,
        vote.option,
      )
    }
  } by {
    doubt.deniable_after_vote(tally, option_count, screens, vote.voter, vote.option, new.option)
  }
}

proof fn certain_after_showing(
  tally: [Int],
  option_count: Size,
  screens: [Display?],
  certain: [Vote],
  shown: Display,
) {
  require lists_all_certain(tally, option_count, screens, certain)
  require screens.size > 0, rounds_to(tally, shown)
  claim lists_all_certain(tally, option_count, showing(screens, shown), certain)
  claim lists_all_revealed(option_count, showing(screens, shown), certain)
}

part of knowledge

pub proof fn tallies_add_up(stage: Stage) {
  require stage.is_exact()
  claim every tally in stage.tallies {
    tally.size == stage.option_count and tally.sum() == stage.sequence.size
  }

  prove every poll: Poll {
    if fits(poll.answers, stage.option_count, stage.sequence) {
      tally_of(poll.answers, stage.option_count).sum() == stage.sequence.size
    }
  } by {
    doubt.tally_adds_up(poll.answers, stage.option_count)
  }
}

proof fn poll_marks(stage: Stage, poll: Poll, own: Vote?, denied: Vote?, place: Int) {
  require fits(poll.answers, stage.option_count, stage.sequence), agrees(poll.answers, own, denied)
  require 0 <= place < stage.tallies.size
  require stage.tallies[place] == tally_of(poll.answers, stage.option_count)
  claim stage.marks(own, denied)[place]
}

// What a condition on a vote says of the answers before this voter's.
spec fn before_voter(vote: Vote?, voter: Int) -> Vote? {
  if vote is some(cast) and cast.voter == voter { none } else { vote }
}

spec fn may_choose(voter: Int, option: Int, own: Vote?, denied: Vote?) -> Bool {
  (if own is some(vote) { vote.voter != voter or vote.option == option })
    and (if denied is some(vote) { vote.voter != voter or vote.option != option })
}

spec fn Stage.earlier_marks(self, own: Vote?, denied: Vote?) -> [Bool] {
  @marks(before_voter(own, @sequence.size), before_voter(denied, @sequence.size))
}

proof fn vote_leads_on(
  before: Stage,
  after: Stage,
  links: Links,
  own: Vote?,
  denied: Vote?,
  from: Int,
  option: Int,
) {
  require before.votes_into(after, links), 0 <= option < before.option_count
  require is_marked(before.earlier_marks(own, denied), from)
  require may_choose(before.sequence.size, option, own, denied)
  claim after.marks(own, denied)[links.targets[from][option]]

  voter = before.sequence.size
  prove every poll: Poll {
    if fits(poll.answers, before.option_count, before.sequence)
        and tally_of(poll.answers, before.option_count) == before.tallies[from]
        and agrees(poll.answers, before_voter(own, voter), before_voter(denied, voter)) {
      after.marks(own, denied)[links.targets[from][option]]
    }
  } by {
    doubt.tally_grows(poll.answers, before.option_count, option)
  }
}

// The poll's last vote follows a link, from a tally that's marked.
proof fn vote_leads_back(
  before: Stage,
  after: Stage,
  links: Links,
  own: Vote?,
  denied: Vote?,
  poll: Poll,
) {
  require before.votes_into(after, links)
  require fits(poll.answers, after.option_count, after.sequence), agrees(poll.answers, own, denied)
  claim any to, row in links.sources {
    after.tallies[to] == tally_of(poll.answers, after.option_count) and any link in row {
      may_choose(before.sequence.size, link.branch, own, denied)
        and is_marked(before.earlier_marks(own, denied), link.from)
    }
  }

  voter = before.sequence.size
  earlier = Poll { answers: poll.answers[..voter] }
  option = poll.answers[voter]
  if before.tallies.find_where(tally => tally == tally_of(earlier.answers, before.option_count))
      is some(from) {
    poll_marks(before, earlier, before_voter(own, voter), before_voter(denied, voter), from)
    to = links.targets[from][option]
    prove after.tallies[to] == tally_of(poll.answers, after.option_count)
  }
}

proof fn marks_after_vote(before: Stage, after: Stage, links: Links, own: Vote?, denied: Vote?) {
  require before.votes_into(after, links)
  claim every to, row in links.sources {
    after.marks(own, denied)[to] == any link in row {
      may_choose(before.sequence.size, link.branch, own, denied)
        and is_marked(before.earlier_marks(own, denied), link.from)
    }
  } by {
    prove every link in row {
      if may_choose(before.sequence.size, link.branch, own, denied)
          and is_marked(before.earlier_marks(own, denied), link.from) {
        after.marks(own, denied)[to]
      }
    } by {
      vote_leads_on(before, after, links, own, denied, link.from, link.branch)
    }

    prove every poll: Poll {
      if fits(poll.answers, after.option_count, after.sequence)
          and tally_of(poll.answers, after.option_count) == after.tallies[to]
          and agrees(poll.answers, own, denied) {
        any link in row {
          may_choose(before.sequence.size, link.branch, own, denied)
            and is_marked(before.earlier_marks(own, denied), link.from)
        }
      }
    } by {
      vote_leads_back(before, after, links, own, denied, poll)
    }
  }
}

proof fn earlier_votes_carry(before: Stage, after: Stage, links: Links, own: Vote?, denied: Vote?) {
  require before.votes_into(after, links), before.could_cast(own), before.could_cast(denied)
  claim after.marks(own, denied) == links.image(before.marks(own, denied))

  marks_after_vote(before, after, links, own, denied)
}

proof fn new_vote_is_denied(before: Stage, after: Stage, links: Links, own: Vote?, vote: Vote) {
  require before.votes_into(after, links),
    before.could_cast(own),
    vote.voter == before.sequence.size
  claim after.marks(own, vote) == links.image_except(before.marks(own, none), vote.option)

  marks_after_vote(before, after, links, own, vote)
}

proof fn branch_image(links: Links, branch: Links, option: Int, marks: [Bool]) {
  require branch.is_branch_of(links, option)
  claim every to, row in links.sources {
    branch.image(marks)[to]
      == any link in row { link.branch == option and is_marked(marks, link.from) }
  }
}

proof fn new_vote_is_known(
  before: Stage,
  after: Stage,
  links: Links,
  branch: Links,
  own: Vote,
  denied: Vote?,
) {
  require before.votes_into(after, links), branch.is_branch_of(links, own.option)
  require own.voter == before.sequence.size, before.could_cast(denied)
  claim after.marks(own, denied) == branch.image(before.marks(none, denied))

  marks_after_vote(before, after, links, own, denied)
  branch_image(links, branch, own.option, before.marks(none, denied))
}

proof fn marks_after_showing(
  before: Stage,
  after: Stage,
  links: Links,
  shown: Display,
  own: Vote?,
  denied: Vote?,
) {
  require before.narrows_into(after, links, shown)
  claim after.marks(own, denied) == links.image(before.marks(own, denied))

  prove every to, row in links.sources {
    after.marks(own, denied)[to] == links.image(before.marks(own, denied))[to]
  } by {
    prove every poll: Poll {
      if fits(poll.answers, after.option_count, after.sequence)
          and tally_of(poll.answers, after.option_count) == after.tallies[to]
          and agrees(poll.answers, own, denied) {
        links.image(before.marks(own, denied))[to]
      }
    } by {
      if before.tallies.find_where(tally => tally == after.tallies[to]) is some(from) {
        prove any link in row { link.from == from }
      }
    }
  }
}

// The links take what `own` knew before to what `now` knows after, about the earlier votes.
spec fn Stage.carries(self, after: Stage, links: Links, own: Vote?, now: Vote?) -> Bool {
  after.could_cast(now)
    and after.marks(now, none) == links.image(@marks(own, none))
    and every vote: Vote {
      if @is_secret(vote, own) {
        after.is_secret(vote, now) and after.marks(now, vote) == links.image(@marks(own, vote))
      }
    }
}

proof fn branch_carries(before: Stage, after: Stage, links: Links, branch: Links, own: Vote) {
  require before.votes_into(after, links), branch.is_branch_of(links, own.option)
  require own.voter == before.sequence.size, 0 <= own.option < before.option_count
  claim before.carries(after, branch, none, own)

  new_vote_is_known(before, after, links, branch, own, none)
  prove every vote: Vote {
    if before.is_secret(vote, none) {
      after.marks(own, vote) == branch.image(before.marks(none, vote))
    }
  } by {
    new_vote_is_known(before, after, links, branch, own, vote)
  }
}

proof fn showing_carries(before: Stage, after: Stage, links: Links, shown: Display, own: Vote?) {
  require before.narrows_into(after, links, shown), before.could_cast(own)
  claim before.carries(after, links, own, own)

  marks_after_showing(before, after, links, shown, own, none)
  prove every vote: Vote {
    after.marks(own, vote) == links.image(before.marks(own, vote))
  } by {
    marks_after_showing(before, after, links, shown, own, vote)
  }
}

proof fn new_clue_is_true(
  before: Stage,
  after: Stage,
  links: Links,
  own: Vote?,
  earlier: Watcher,
  clue: Clue,
) {
  require before.votes_into(after, links),
    before.could_cast(own),
    earlier.possible == before.marks(own, none)
  require clue.is_new(earlier, links, before.sequence.size, before.option_count)
  claim after.is_true(clue, links.image(earlier.possible), own)

  earlier_votes_carry(before, after, links, own, none)
  prove every option in 0..before.option_count {
    if clue.is_for_branch(earlier, links, option) {
      after.is_true(clue, links.image(earlier.possible), own)
    }
  } by {
    vote = Vote { voter: before.sequence.size, option }
    new_vote_is_denied(before, after, links, own, vote)
  }
}

pub proof fn outsider_after_vote(
  before: Stage,
  after: Stage,
  links: Links,
  earlier: Watcher,
  later: Watcher,
) {
  require before.votes_into(after, links), before.is_outsider(earlier)
  require later.is_after_vote(earlier, links, before.sequence.size, before.option_count)
  claim after.is_outsider(later)

  prove every clue in later.clues { after.is_true(clue, later.possible, none) } by {
    if not clue.stems_from(earlier, links) {
      new_clue_is_true(before, after, links, none, earlier, clue)
    }
  }
}

proof fn classmate_after_vote(
  before: Stage,
  after: Stage,
  links: Links,
  earlier: Watcher,
  later: Watcher,
) {
  require before.votes_into(after, links), before.is_classmate(earlier)
  require later.is_after_vote(earlier, links, before.sequence.size, before.option_count)
  claim after.is_classmate(later)

  prove every clue in later.clues {
    any own: Vote { after.is_true(clue, later.possible, own) }
  } by {
    if not clue.stems_from(earlier, links) {
      prove every own: Vote {
        if before.could_cast(own) and earlier.possible == before.marks(own, none) {
          after.is_true(clue, later.possible, own)
        }
      } by {
        new_clue_is_true(before, after, links, own, earlier, clue)
      }
    }
  }
}

pub proof fn newcomer_is_classmate(
  before: Stage,
  after: Stage,
  links: Links,
  branch: Links,
  option: Int,
  outsider: Watcher,
  later: Watcher,
) {
  require before.votes_into(after, links), before.is_outsider(outsider)
  require 0 <= option < before.option_count, branch.is_branch_of(links, option)
  require later.is_carried_over(outsider, branch)
  claim after.is_newcomer(later, option)

  own = Vote { voter: before.sequence.size, option }
  branch_carries(before, after, links, branch, own)
}

pub proof fn classmates_after_vote(
  before: Stage,
  after: Stage,
  links: Links,
  earlier: [Watcher],
  later: [Watcher],
) {
  require before.votes_into(after, links), before.are_classmates(earlier)
  require later.size == earlier.size + before.option_count
  require every at, watcher in earlier {
    later[at].is_after_vote(watcher, links, before.sequence.size, before.option_count)
  }

  require every option in 0..before.option_count {
    after.is_newcomer(later[earlier.size + option], option)
  }

  claim after.are_classmates(later)

  prove every at, watcher in later { after.is_classmate(watcher) } by {
    if at < earlier.size {
      classmate_after_vote(before, after, links, earlier[at], watcher)
    }
  }

  prove every own: Vote {
    if after.could_cast(own) {
      any watcher in later { after.is_complete(watcher, own) }
    }
  } by {
    if own.voter == before.sequence.size {
      prove after.is_complete(later[earlier.size + own.option], own)
    } else {
      prove every at, watcher in earlier {
        if before.is_complete(watcher, own) { after.is_complete(later[at], own) }
      }
    }
  }
}

pub proof fn classmates_after_merging(stage: Stage, watchers: [Watcher], merged: [Watcher]) {
  require stage.are_classmates(watchers)
  require every watcher in watchers {
    any other in merged { other.stands_for(watcher) }
  }

  require every watcher in merged { watcher.is_made_from(watchers) }
  claim stage.are_classmates(merged)

  prove every own: Vote {
    if stage.could_cast(own) {
      any other in merged { stage.is_complete(other, own) }
    }
  } by {
    prove every original in watchers {
      every other in merged {
        if stage.is_complete(original, own) and other.stands_for(original) {
          stage.is_complete(other, own)
        }
      }
    } by {
      prove every vote: Vote {
        if stage.is_secret(vote, own) { other.covers(stage.marks(own, vote), vote.voter) }
      }
    }
  }
}

pub proof fn outsider_after_showing(
  before: Stage,
  after: Stage,
  links: Links,
  shown: Display,
  earlier: Watcher,
  later: Watcher,
) {
  require before.narrows_into(after, links, shown), before.is_outsider(earlier)
  require later.is_carried_over(earlier, links)
  claim after.is_outsider(later)

  showing_carries(before, after, links, shown, none)
}

pub proof fn classmates_after_showing(
  before: Stage,
  after: Stage,
  links: Links,
  shown: Display,
  earlier: [Watcher],
  later: [Watcher],
) {
  require before.narrows_into(after, links, shown), before.are_classmates(earlier)
  require later.size == earlier.size
  require every at, watcher in earlier { later[at].is_carried_over(watcher, links) }
  claim after.are_classmates(later)

  prove every own: Vote {
    if before.could_cast(own) { before.carries(after, links, own, own) }
  } by {
    showing_carries(before, after, links, shown, own)
  }

  prove every at, watcher in later { after.is_classmate(watcher) } by {
    prove before.is_classmate(earlier[at])

    prove every clue in watcher.clues {
      any own: Vote { after.is_true(clue, watcher.possible, own) }
    }
  }

  prove every own: Vote {
    if after.could_cast(own) {
      any watcher in later { after.is_complete(watcher, own) }
    }
  } by {
    prove every at, watcher in earlier {
      if before.is_complete(watcher, own) { after.is_complete(later[at], own) }
    }
  }
}

pub proof fn exact_after_vote(before: Stage, after: Stage, links: Links) {
  require before.votes_into(after, links)
  require every tally in after.tallies {
    doubt.is_possible(tally, after.option_count, after.sequence)
  }

  claim after.is_exact()

  prove every poll: Poll {
    if fits(poll.answers, after.option_count, after.sequence) {
      any tally in after.tallies { tally == tally_of(poll.answers, after.option_count) }
    }
  } by {
    vote_leads_back(before, after, links, none, none, poll)
  }
}

pub proof fn exact_after_showing(before: Stage, after: Stage, links: Links, shown: Display) {
  require before.narrows_into(after, links, shown)
  require every tally in after.tallies {
    doubt.is_possible(tally, after.option_count, after.sequence)
  }

  claim after.is_exact()
}

pub proof fn few_enough_listed(stage: Stage, max_counts: Int) {
  require stage.is_exact(), stage.tallies.size * stage.option_count <= max(max_counts, 0)
  claim not doubt.has_too_many_counts(stage.option_count, stage.sequence, max_counts)

  prove every possible: List<Tally> {
    if possible.all_distinct(tally => tally)
        and (every tally in possible {
          doubt.is_possible(tally, stage.option_count, stage.sequence)
        }) {
      possible.size * stage.option_count <= stage.tallies.size * stage.option_count
    }
  } by {
    pigeonhole(possible, tally => tally, stage.tallies)
  }
}

// Some poll that has `own` and lacks `denied` fits this display, and all those before it.
spec fn Stage.could_show(self, shown: Display, own: Vote?, denied: Vote?) -> Bool {
  @sequence.size > 0 and any poll: Poll {
    fits(poll.answers, @option_count, showing(@sequence, shown))
      and agrees(poll.answers, own, denied)
  }
}

proof fn poll_reaches_display(
  stage: Stage,
  displays: [List<Size>],
  links: Links,
  shown: Display,
  poll: Poll,
  own: Vote?,
  denied: Vote?,
) {
  require stage.rounds_into(displays, links, shown.step), agrees(poll.answers, own, denied)
  require fits(poll.answers, stage.option_count, showing(stage.sequence, shown))
  claim any to, percents in displays {
    percents == shown.percents and links.image(stage.marks(own, denied))[to]
  }

  doubt.fits_shown(poll.answers, stage.option_count, stage.sequence, shown)
  if stage.tallies.find_where(tally => tally == tally_of(poll.answers, stage.option_count))
      is some(from) {
    to = links.targets[from][0]
    display.only_one_rounding(stage.tallies[from], shown, Display {
      step: shown.step,
      percents: displays[to],
    })
  }
}

proof fn marks_of_displays(
  stage: Stage,
  displays: [List<Size>],
  links: Links,
  shown: Display,
  to: Int,
  own: Vote?,
  denied: Vote?,
) {
  require stage.rounds_into(displays, links, shown.step),
    0 <= to < displays.size,
    displays[to] == shown.percents
  claim links.image(stage.marks(own, denied))[to] == stage.could_show(shown, own, denied)

  prove every poll: Poll {
    if fits(poll.answers, stage.option_count, showing(stage.sequence, shown))
        and agrees(poll.answers, own, denied) {
      links.image(stage.marks(own, denied))[to]
    }
  } by {
    poll_reaches_display(stage, displays, links, shown, poll, own, denied)
  }
}

// One of the displays would make someone who knows `own` certain of the vote.
spec fn Stage.gives_away(self, links: Links, own: Vote?, vote: Vote) -> Bool {
  @could_cast(own)
    and @is_secret(vote, own)
    and links.image(@marks(own, vote)) != links.image(@marks(own, none))
}

proof fn certain_is_revealed(stage: Stage, shown: Display, own: Vote?, vote: Vote) {
  require stage.is_secret(vote, own),
    stage.could_show(shown, own, none),
    not stage.could_show(shown, own, vote)
  claim doubt.could_reveal(stage.option_count, stage.sequence, shown.step, vote.voter)
}

proof fn given_away_is_revealed(
  stage: Stage,
  displays: [List<Size>],
  links: Links,
  step: Step,
  own: Vote?,
  vote: Vote,
) {
  require stage.rounds_into(displays, links, step), stage.gives_away(links, own, vote)
  claim doubt.could_reveal(stage.option_count, stage.sequence, step, vote.voter)

  prove every to in 0..displays.size {
    links.image(stage.marks(own, vote))[to] == links.image(stage.marks(own, none))[to]
      or doubt.could_reveal(stage.option_count, stage.sequence, step, vote.voter)
  } by {
    shown = Display { step, percents: displays[to] }
    marks_of_displays(stage, displays, links, shown, to, own, vote)
    marks_of_displays(stage, displays, links, shown, to, own, none)
    if stage.could_show(shown, own, none) and not stage.could_show(shown, own, vote) {
      certain_is_revealed(stage, shown, own, vote)
    }
  }
}

proof fn certain_is_given_away(
  stage: Stage,
  displays: [List<Size>],
  links: Links,
  shown: Display,
  poll: Poll,
  own: Vote?,
  vote: Vote,
) {
  require stage.rounds_into(displays, links, shown.step), agrees(poll.answers, own, none)
  require fits(poll.answers, stage.option_count, showing(stage.sequence, shown))
  require stage.could_cast(own), stage.is_secret(vote, own), not stage.could_show(shown, own, vote)
  claim stage.gives_away(links, own, vote)

  poll_reaches_display(stage, displays, links, shown, poll, own, none)
  prove every to, percents in displays {
    if percents == shown.percents { not links.image(stage.marks(own, vote))[to] }
  } by {
    marks_of_displays(stage, displays, links, shown, to, own, vote)
  }
}

pub proof fn none_is_missed(
  stage: Stage,
  displays: [List<Size>],
  links: Links,
  step: Step,
  outsider: Watcher,
  classmates: [Watcher],
  last: Int,
) {
  require stage.rounds_into(displays, links, step),
    stage.is_outsider(outsider),
    stage.are_classmates(classmates)
  require outsider.exposes_none_after(links, last)
  require every watcher in classmates { watcher.exposes_none_after(links, last) }
  claim every voter in 0..stage.sequence.size {
    if doubt.could_reveal(stage.option_count, stage.sequence, step, voter) { voter <= last }
  } by {
    prove every shown: Display {
      every poll: Poll {
        if shown.step == step
            and fits(poll.answers, stage.option_count, showing(stage.sequence, shown))
            and doubt.is_exposed(
              poll.answers,
              stage.option_count,
              showing(stage.sequence, shown),
              voter,
            ) {
          voter <= last
        }
      }
    } by {
      sequence = showing(stage.sequence, shown)
      vote = Vote { voter, option: poll.answers[voter] }
      if not doubt.is_deniable(stage.option_count, sequence, voter, vote.option) {
        certain_is_given_away(stage, displays, links, shown, poll, none, vote)
      }

      prove every classmate in 0..poll.answers.size {
        own = Vote { voter: classmate, option: poll.answers[classmate] }
        if classmate != voter
            and not doubt.is_deniable_to(own, stage.option_count, sequence, voter, vote.option) {
          voter <= last
        }
      } by {
        known = Vote { voter: classmate, option: poll.answers[classmate] }
        if classmate != voter
            and not doubt.is_deniable_to(known, stage.option_count, sequence, voter, vote.option) {
          certain_is_given_away(stage, displays, links, shown, poll, known, vote)
        }
      }
    }
  }
}

pub proof fn exposed_is_revealed(
  stage: Stage,
  displays: [List<Size>],
  links: Links,
  step: Step,
  watcher: Watcher,
) {
  require stage.rounds_into(displays, links, step)
  require stage.is_outsider(watcher) or stage.is_classmate(watcher)
  claim every voter: Size {
    if watcher.exposes(links, voter) {
      doubt.could_reveal(stage.option_count, stage.sequence, step, voter)
    }
  }

  prove every own: Vote? {
    every vote: Vote {
      if stage.gives_away(links, own, vote) {
        doubt.could_reveal(stage.option_count, stage.sequence, step, vote.voter)
      }
    }
  } by {
    given_away_is_revealed(stage, displays, links, step, own, vote)
  }
}

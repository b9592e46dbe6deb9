// Says what the audience's tallies and watchers have to hold, in terms of the polls that fit the
// displays. This is only used by claims and proofs.
//
// `own` is the vote that a watcher knows, or none for an outsider.
part proofs/knowledge

import ./display { Display, Step, Tally, rounds_to }
import ./doubt { Poll, Vote, fits, has_vote, showing, tally_of, with_vote }
import ./links { Links, is_marked, without }
import ./watcher { Clue, Watcher }

// The displays so far, and a list of tallies, whose positions are the watchers' places.
pub spec data Stage { option_count: Size, sequence: List<Display?>, tallies: List<Tally> }

// The tallies are just those of the polls that fit the displays, once each.
pub spec fn Stage.is_exact(self) -> Bool {
  @tallies.all_distinct(tally => tally)
    and (every tally in @tallies { doubt.is_possible(tally, @option_count, @sequence) })
    and every poll: Poll {
      if fits(poll.answers, @option_count, @sequence) {
        any tally in @tallies { tally == tally_of(poll.answers, @option_count) }
      }
    }
}

pub spec fn agrees(answers: [Int], own: Vote?, denied: Vote?) -> Bool {
  (if own is some(vote) { has_vote(answers, vote.voter, vote.option) })
    and (if denied is some(vote) { not has_vote(answers, vote.voter, vote.option) })
}

pub spec fn Stage.allows(self, tally: [Int], own: Vote?, denied: Vote?) -> Bool {
  any poll: Poll {
    fits(poll.answers, @option_count, @sequence)
      and tally_of(poll.answers, @option_count) == tally
      and agrees(poll.answers, own, denied)
  }
}

// Marks the tallies of the polls that have the vote `own`, and don't have the vote `denied`.
pub spec fn Stage.marks(self, own: Vote?, denied: Vote?) -> [Bool] {
  opaque

  claim result.size == @tallies.size

  @tallies.map(tally => @allows(tally, own, denied))
}

pub spec fn Stage.could_cast(self, own: Vote?) -> Bool {
  if own is some(vote) {
    0 <= vote.voter < @sequence.size and 0 <= vote.option < @option_count
  } else {
    true
  }
}

// The watcher mustn't become certain of this vote.
pub spec fn Stage.is_secret(self, vote: Vote, own: Vote?) -> Bool {
  @could_cast(vote) and if own is some(known) { known.voter != vote.voter } else { true }
}

// The watcher has all that someone who knows `own` could work out.
pub spec fn Stage.is_complete(self, watcher: Watcher, own: Vote?) -> Bool {
  watcher.possible == @marks(own, none) and every vote: Vote {
    if @is_secret(vote, own) { watcher.covers(@marks(own, vote), vote.voter) }
  }
}

// Someone who knows `own` could really work out this clue.
pub spec fn Stage.is_true(self, clue: Clue, possible: [Bool], own: Vote?) -> Bool {
  @could_cast(own) and possible == @marks(own, none) and any vote: Vote {
    @is_secret(vote, own)
      and vote.voter == clue.voter
      and without(possible, clue.places) == @marks(own, vote)
  }
}

pub spec fn Stage.is_outsider(self, watcher: Watcher) -> Bool {
  @is_complete(watcher, none)
    and every clue in watcher.clues { @is_true(clue, watcher.possible, none) }
}

// The watcher has nothing that some voter couldn't work out.
pub spec fn Stage.is_classmate(self, watcher: Watcher) -> Bool {
  (any own: Vote { @could_cast(own) and watcher.possible == @marks(own, none) })
    and every clue in watcher.clues {
      any own: Vote { @is_true(clue, watcher.possible, own) }
    }
}

// The watcher is the newest voter, if they chose this option.
pub spec fn Stage.is_newcomer(self, watcher: Watcher, option: Int) -> Bool {
  @is_complete(watcher, Vote { voter: @sequence.size - 1, option }) and @is_classmate(watcher)
}

// No voter is forgotten, whatever they answered, and nothing is made up.
pub spec fn Stage.are_classmates(self, watchers: [Watcher]) -> Bool {
  (every own: Vote {
    if @could_cast(own) {
      any watcher in watchers { @is_complete(watcher, own) }
    }
  }) and every watcher in watchers { @is_classmate(watcher) }
}

// `row` has the places, among `grown`, of the tally with one more vote for each option in turn.
pub spec fn lists_successors(row: [Size], tally: [Int], grown: [Tally]) -> Bool {
  row.size <= tally.size
    and every option, to in row { to < grown.size and grown[to] == with_vote(tally, option) }
}

pub spec fn Stage.votes_into(self, after: Stage, links: Links) -> Bool {
  @links_to(after, links)
    and after.sequence == @sequence + [none]
    and every from, row in links.targets {
      row.size == @option_count and lists_successors(row, @tallies[from], after.tallies)
    }
}

// `row` has the tally's place among `kept` if it rounds to the display, and is empty otherwise.
pub spec fn lists_if_shown(row: [Size], tally: [Int], shown: Display, kept: [Tally]) -> Bool {
  if rounds_to(tally, shown) {
    row.size == 1 and row[0] < kept.size and kept[row[0]] == tally
  } else {
    row.size == 0
  }
}

pub spec fn Stage.narrows_into(self, after: Stage, links: Links, shown: Display) -> Bool {
  @is_waiting()
    and @links_to(after, links)
    and after.sequence == showing(@sequence, shown)
    and every from, row in links.targets {
      lists_if_shown(row, @tallies[from], shown, after.tallies)
    }
}

// `row` has the place, among `displays`, of the percentages that the tally rounds to.
pub spec fn lists_display(row: [Size], tally: [Int], step: Step, displays: [List<Size>]) -> Bool {
  row.size == 1
    and row[0] < displays.size
    and rounds_to(tally, Display { step, percents: displays[row[0]] })
}

pub spec fn Stage.rounds_into(self, displays: [List<Size>], links: Links, step: Step) -> Bool {
  @is_exact()
    and @is_waiting()
    and displays.all_distinct(percents => percents)
    and links.targets.size == @tallies.size
    and links.sources.size == displays.size
    and every from, row in links.targets { lists_display(row, @tallies[from], step, displays) }
}

pub spec fn Stage.is_waiting(self) -> Bool {
  @sequence.size > 0 and @sequence[@sequence.size - 1] is none
}

spec fn Stage.links_to(self, after: Stage, links: Links) -> Bool {
  @is_exact()
    and after.option_count == @option_count
    and after.tallies.all_distinct(tally => tally)
    and links.targets.size == @tallies.size
    and links.sources.size == after.tallies.size
}

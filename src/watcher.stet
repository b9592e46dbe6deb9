// What one person could work out about the others' answers, for each tally that could be the real
// one. Tallies are named by their places in the audience's list.
part proofs/watcher

import ./links { Links, is_marked, without }

// The voter would be known to have chosen one particular option, if the real tally were among
// these. Which option doesn't matter, since a reason never says.
pub data Clue { voter: Size, places: List<Size> }

pub type Watcher {
  pub readonly possible: List<Bool>,  // the tallies that fit what this watcher knows
  pub readonly clues: List<Clue>,
}
  claim every clue in @clues {
    every place in clue.places { is_marked(@possible, place) }
  }

// `open` marks the tallies at which one of the voter's options is in doubt. Either that's all the
// possible ones, or a clue about this voter or a later one lists the rest.
pub spec fn Watcher.covers(self, open: [Bool], voter: Int) -> Bool {
  open == @possible or any clue in @clues {
    clue.voter >= voter and without(@possible, clue.places) == open
  }
}

// Nothing that the earlier watcher knew was lost along the links.
pub spec fn Watcher.follows(self, earlier: Watcher, links: Links) -> Bool {
  @possible == links.image(earlier.possible) and every clue in earlier.clues {
    @covers(links.image(without(earlier.possible, clue.places)), clue.voter)
  }
}

// The clue is what became of one of the earlier watcher's.
pub spec fn Clue.stems_from(self, earlier: Watcher, links: Links) -> Bool {
  any clue in earlier.clues {
    clue.voter == @voter
      and without(links.image(earlier.possible), @places)
        == links.image(without(earlier.possible, clue.places))
  }
}

// The clue lists the new places that the earlier watcher could only reach by this branch.
pub spec fn Clue.is_for_branch(self, earlier: Watcher, links: Links, branch: Int) -> Bool {
  without(links.image(earlier.possible), @places) == links.image_except(earlier.possible, branch)
}

pub spec fn Clue.is_new(self, earlier: Watcher, links: Links, voter: Int, options: Int) -> Bool {
  @voter == voter and any option in 0..options { @is_for_branch(earlier, links, option) }
}

pub spec fn Watcher.is_carried_over(self, earlier: Watcher, links: Links) -> Bool {
  @follows(earlier, links) and every clue in @clues { clue.stems_from(earlier, links) }
}

// The same, with the new voter's clues too.
pub spec fn Watcher.is_after_vote(
  self,
  earlier: Watcher,
  links: Links,
  voter: Int,
  options: Int,
) -> Bool {
  @follows(earlier, links)
    and (every option in 0..options {
      @covers(links.image_except(earlier.possible, option), voter)
    })
    and every clue in @clues {
      clue.stems_from(earlier, links) or clue.is_new(earlier, links, voter, options)
    }
}

// At one of the new places, a clue about this voter holds on every way there.
pub spec fn Watcher.exposes(self, links: Links, voter: Int) -> Bool {
  any clue in @clues {
    clue.voter == voter and links.image(without(@possible, clue.places)) != links.image(@possible)
  }
}

pub spec fn Watcher.exposes_none_after(self, links: Links, last: Int) -> Bool {
  every clue in @clues {
    clue.voter <= last or links.image(without(@possible, clue.places)) == links.image(@possible)
  }
}

pub spec fn Watcher.stands_for(self, other: Watcher) -> Bool {
  @possible == other.possible and keeps_all(@clues, other.clues)
}

pub spec fn keeps_all(kept: [Clue], clues: [Clue]) -> Bool {
  every clue in clues {
    clue.places.size == 0
      or any other in kept { other.places == clue.places and other.voter >= clue.voter }
  }
}

// Its tallies are those of one of the watchers, and each clue is from one who has the same.
pub spec fn Watcher.is_made_from(self, watchers: [Watcher]) -> Bool {
  (any other in watchers { other.possible == @possible }) and every clue in @clues {
    any other in watchers { other.possible == @possible and other.clues.has(clue) }
  }
}

// Before anybody has voted, there's one tally and nothing to know.
pub fn Watcher.new() -> Watcher { Watcher { possible: [true], clues: [] } }

// Carries what the watcher knows over to the new places. A clue holds at one only if it held on
// every way there.
pub fn Watcher.following(self, links: Links) -> Watcher {
  require @possible.size == links.targets.size
  claim never panics
  claim result.is_carried_over(self, links)

  clues = @clues.map(clue => Clue {
    voter: clue.voter,
    places: links.reached_only_from(@possible, clue.places),
  })

  prove every clue in clues { clue.stems_from(self, links) }
  after = Watcher { possible: links.reached_from(@possible), clues: distinct(clues) }
  proof keeping_covers(after, clues)
  prove every at, clue in @clues {
    after.covers(links.image(without(@possible, clue.places)), clue.voter)
  } by {
    prove after.covers(without(after.possible, clues[at].places), clues[at].voter)
  }

  after
}

// The same for somebody else's vote, where each branch is the option that they chose.
pub fn Watcher.after_vote(self, links: Links, voter: Size, option_count: Size) -> Watcher {
  require @possible.size == links.targets.size
  proved require every row in links.targets { row.size == option_count }
  claim never panics
  claim result.is_after_vote(self, links, voter, option_count)

  var after = @following(links)
  new_clues = @clues_about(voter, links, option_count)
  spec before = after
  after.add_clues(new_clues)
  proof keeping_covers(after, new_clues)
  prove every clue in @clues {
    after.covers(links.image(without(@possible, clue.places)), clue.voter)
  } by {
    still_covers(before, after, links.image(without(@possible, clue.places)), clue.voter)
  }

  prove every option in 0..option_count {
    after.covers(links.image_except(@possible, option), voter)
  } by {
    prove new_clues[option].is_for_branch(self, links, option)
  }

  after
}

// Returns the last voter whose answer the watcher would be certain of at one of the new places, or
// `found` if there's no later one than that.
pub fn Watcher.last_exposed(self, links: Links, found: Size? = none) -> Size? {
  require @possible.size == links.targets.size
  claim never panics
  claim result == found or (result is some(voter) and @exposes(links, voter))
  claim (result else -1) >= (found else -1)
  claim @exposes_none_after(links, result else -1)

  var last = found
  for at, clue in reverse @clues {
    invariant last == found or (last is some(voter) and @exposes(links, voter))
    invariant (last else -1) >= (found else -1)
    invariant every done in at..@clues.size {
      (last else -1) >= @clues[done].voter
        or links.image(without(@possible, @clues[done].places)) == links.image(@possible)
    }

    if last is some(voter) and voter >= clue.voter { continue }
    places = links.reached_only_from(@possible, clue.places)
    proof only_nothing_changes_nothing(links.image(@possible), places)
    if not places.is_empty() { last = clue.voter }
  }

  last
}

// Watchers who allow the same tallies always will, so one can keep the clues of them all.
pub fn merged(watchers: [Watcher]) -> List<Watcher> {
  claim never panics
  claim every watcher in watchers {
    any other in result { other.stands_for(watcher) }
  }

  claim every watcher in result { watcher.is_made_from(watchers) }

  var kept = List<Watcher>()
  for at, watcher in watchers {
    invariant every done in 0..at {
      any other in kept { other.stands_for(watchers[done]) }
    }

    invariant every other in kept { other.is_made_from(watchers) }

    spec before = kept
    if kept.find_where(other => other.possible == watcher.possible) is some(same) {
      kept[same].add_clues(watcher.clues)
      prove kept[same].stands_for(watcher)
      prove kept[same].is_made_from(watchers)
      prove every done in 0..at {
        any other in kept { other.stands_for(watchers[done]) }
      } by {
        keeps_standing_for(before, kept, watchers[done])
      }
    } else {
      kept.push(watcher)
      prove kept[kept.size - 1].stands_for(watcher)
    }
  }

  kept
}

// Returns a clue for each option, with the new places that the voter could only reach by choosing
// it.
fn Watcher.clues_about(self, voter: Size, links: Links, option_count: Size) -> List<Clue> {
  require @possible.size == links.targets.size
  proved require every row in links.targets { row.size == option_count }
  claim never panics
  claim result.size == option_count
  claim every option, clue in result {
    clue.voter == voter and clue.is_for_branch(self, links, option)
  }

  claim every clue in result {
    every place in clue.places { is_marked(links.image(@possible), place) }
  }

  var clues = List.filled(option_count, Clue { voter, places: [] })
  for to in 0..links.sources.size {
    invariant clues.size == option_count
    invariant every option, clue in clues {
      clue.voter == voter and every place: Size {
        clue.places.has(place)
          == (place < to
            and links.image(@possible)[place]
            and not links.image_except(@possible, option)[place])
      }
    }

    if links.only_branch(@possible, to) is some(option) { clues[option].places.push(to) }
  }

  prove every option, clue in clues { clue.is_for_branch(self, links, option) } by {
    prove every to in 0..links.sources.size {
      without(links.image(@possible), clue.places)[to] == links.image_except(@possible, option)[to]
    }
  }

  clues
}

fn Watcher.add_clues(edit self, clues: [Clue]) {
  proved require every clue in clues {
    every place in clue.places { is_marked(@possible, place) }
  }

  claim never panics
  claim @stands_for(old self) and keeps_all(@clues, clues)
  claim every clue in @clues { (old @clues).has(clue) or clues.has(clue) }

  @clues = distinct(@clues + clues)
}

// Clues with the same places always will have, so only the last voter's could ever be named in a
// reason. One with no places can never hold again.
fn distinct(clues: [Clue]) -> List<Clue> {
  claim never panics
  claim keeps_all(result, clues) and every clue in result { clues.has(clue) }

  var kept = List<Clue>()
  for at, clue in clues {
    invariant keeps_all(kept, clues[..at]) and every other in kept { clues.has(other) }

    if clue.places.is_empty() { continue }
    if kept.find_where(other => other.places == clue.places) is some(same) {
      if clue.voter > kept[same].voter { kept[same] = clue }
    } else {
      kept.push(clue)
    }
  }

  kept
}

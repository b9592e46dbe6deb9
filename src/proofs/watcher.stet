part of watcher

// `open` marks the tallies at which one of the voter's options is in doubt. Either that's all the
// possible ones, or a clue about this voter or a later one lists the rest.
pub spec fn Watcher.covers(self, open: [Bool], voter: Int) -> Bool {
  open == @possible or any clue in @clues {
    clue.voter >= voter and without(@possible, clue.places) == open
  }
}

// Nothing that the earlier watcher knew was lost along the links.
pub spec fn Watcher.follows(self, earlier: Watcher, links: Links) -> Bool {
  @possible == links.image(earlier.possible) and every clue in earlier.clues {
    @covers(links.image(without(earlier.possible, clue.places)), clue.voter)
  }
}

// The clue is what became of one of the earlier watcher's.
pub spec fn Clue.stems_from(self, earlier: Watcher, links: Links) -> Bool {
  any clue in earlier.clues {
    clue.voter == @voter
      and without(links.image(earlier.possible), @places)
        == links.image(without(earlier.possible, clue.places))
  }
}

// The clue lists the new places that the earlier watcher could only reach by this branch.
pub spec fn Clue.is_for_branch(self, earlier: Watcher, links: Links, branch: Int) -> Bool {
  without(links.image(earlier.possible), @places) == links.image_except(earlier.possible, branch)
}

pub spec fn Clue.is_new(self, earlier: Watcher, links: Links, voter: Int, options: Int) -> Bool {
  @voter == voter and any option in 0..options { @is_for_branch(earlier, links, option) }
}

pub spec fn Watcher.is_carried_over(self, earlier: Watcher, links: Links) -> Bool {
  @follows(earlier, links) and every clue in @clues { clue.stems_from(earlier, links) }
}

// The same, with the new voter's clues too.
pub spec fn Watcher.is_after_vote(
  self,
  earlier: Watcher,
  links: Links,
  voter: Int,
  options: Int,
) -> Bool {
  @follows(earlier, links)
    and (every option in 0..options {
      @covers(links.image_except(earlier.possible, option), voter)
    })
    and every clue in @clues {
      clue.stems_from(earlier, links) or clue.is_new(earlier, links, voter, options)
    }
}

// At one of the new places, a clue about this voter holds on every way there.
pub spec fn Watcher.exposes(self, links: Links, voter: Int) -> Bool {
  any clue in @clues {
    clue.voter == voter and links.image(without(@possible, clue.places)) != links.image(@possible)
  }
}

pub spec fn Watcher.exposes_none_after(self, links: Links, last: Int) -> Bool {
  every clue in @clues {
    clue.voter <= last or links.image(without(@possible, clue.places)) == links.image(@possible)
  }
}

pub spec fn Watcher.stands_for(self, other: Watcher) -> Bool {
  @possible == other.possible and keeps_all(@clues, other.clues)
}

pub spec fn keeps_all(kept: [Clue], clues: [Clue]) -> Bool {
  every clue in clues {
    clue.places.size == 0
      or any other in kept { other.places == clue.places and other.voter >= clue.voter }
  }
}

// Its tallies are those of one of the watchers, and each clue is from one who has the same.
pub spec fn Watcher.is_made_from(self, watchers: [Watcher]) -> Bool {
  (any other in watchers { other.possible == @possible }) and every clue in @clues {
    any other in watchers { other.possible == @possible and other.clues.has(clue) }
  }
}

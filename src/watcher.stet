// What one person could work out about the others' answers, for each tally that could be the real
// one. Tallies are named by their places in the audience's list.
part proofs/watcher

import ./links { Links, is_marked, without }

// The voter would be known to have chosen one particular option, if the real tally were among
// these. Which option doesn't matter, since a reason never says.
pub data Clue { voter: Size, places: List<Size> }

pub type Watcher {
  pub readonly possible: List<Bool>,  // the tallies that fit what this watcher knows
  pub readonly clues: List<Clue>,
}
  claim every clue in @clues {
    every place in clue.places { is_marked(@possible, place) }
  }

// Before anybody has voted, there's one tally and nothing to know.
pub fn Watcher.new() -> Watcher { Watcher { possible: [true], clues: [] } }

// Carries what the watcher knows over to the new places. A clue holds at one only if it held on
// every way there.
pub fn Watcher.following(self, links: Links) -> Watcher {
  require @possible.size == links.targets.size
  claim never panics
  claim result.is_carried_over(self, links)

  clues = @clues.map(clue => Clue {
    voter: clue.voter,
    places: links.reached_only_from(@possible, clue.places),
  })

  Watcher { possible: links.reached_from(@possible), clues: distinct(clues) }
}

// The same for somebody else's vote, where each branch is the option that they chose.
pub fn Watcher.after_vote(self, links: Links, voter: Size, option_count: Size) -> Watcher {
  require @possible.size == links.targets.size
  proved require every row in links.targets { row.size == option_count }
  claim never panics
  claim result.is_after_vote(self, links, voter, option_count)

  var after = @following(links)
  after.add_clues(@clues_about(voter, links, option_count))
  after
}

// Returns the last voter whose answer the watcher would be certain of at one of the new places, or
// `found` if there's no later one than that.
pub fn Watcher.last_exposed(self, links: Links, found: Size? = none) -> Size? {
  require @possible.size == links.targets.size
  claim never panics
  claim result == found or (result is some(voter) and @exposes(links, voter))
  claim (result else -1) >= (found else -1)
  claim @exposes_none_after(links, result else -1)

  var last = found
  for clue in reverse @clues {
    if last is some(voter) and voter >= clue.voter { continue }
    if not links.reached_only_from(@possible, clue.places).is_empty() { last = clue.voter }
  }

  last
}

// Watchers who allow the same tallies always will, so one can keep the clues of them all. This and
// `distinct` are what stop the work for each answer from growing with the number of voters.
pub fn merged(watchers: [Watcher]) -> List<Watcher> {
  claim never panics
  claim every watcher in watchers {
    any other in result { other.stands_for(watcher) }
  }

  claim every watcher in result { watcher.is_made_from(watchers) }

  var kept = List<Watcher>()
  for watcher in watchers {
    if kept.find_where(other => other.possible == watcher.possible) is some(same) {
      kept[same].add_clues(watcher.clues)
    } else {
      kept.push(watcher)
    }
  }

  kept
}

// Returns a clue for each option, with the new places that the voter could only reach by choosing
// it.
fn Watcher.clues_about(self, voter: Size, links: Links, option_count: Size) -> List<Clue> {
  require @possible.size == links.targets.size
  proved require every row in links.targets { row.size == option_count }
  claim never panics
  claim result.size == option_count
  claim every option, clue in result {
    clue.voter == voter and clue.is_for_branch(self, links, option)
  }

  claim every clue in result {
    every place in clue.places { is_marked(links.image(@possible), place) }
  }

  var clues = List.filled(option_count, Clue { voter, places: [] })
  for to in 0..links.sources.size {
    invariant every option, clue in clues {
      clue.voter == voter and every place: Size {
        clue.places.has(place)
          == (place < to
            and links.image(@possible)[place]
            and not links.image_except(@possible, option)[place])
      }
    }

    if links.only_branch(@possible, to) is some(option) { clues[option].places.push(to) }
  }

  clues
}

fn Watcher.add_clues(edit self, clues: [Clue]) {
  proved require every clue in clues {
    every place in clue.places { is_marked(@possible, place) }
  }

  claim never panics
  claim @stands_for(old self) and keeps_all(@clues, clues)
  claim every clue in @clues { (old @clues).has(clue) or clues.has(clue) }

  @clues = distinct(@clues + clues)
}

// Clues with the same places always will have, so only the last voter's could ever be named in a
// reason. One with no places can never hold again.
fn distinct(clues: [Clue]) -> List<Clue> {
  claim never panics
  claim keeps_all(result, clues) and every clue in result { clues.has(clue) }

  var kept = List<Clue>()
  for clue in clues {
    if clue.places.is_empty() { continue }
    if kept.find_where(other => other.places == clue.places) is some(same) {
      if clue.voter > kept[same].voter { kept[same] = clue }
    } else {
      kept.push(clue)
    }
  }

  kept
}

// What one person could work out about the others' answers, for each tally that could be the real
// one. Tallies are named by their places in the audience's list.
import ./links { Links, is_marked, without }

// The voter would be known to have chosen one particular option, if the real tally were among
// these. Which option doesn't matter, since a reason never says.
pub data Clue { voter: Size, places: List<Size> }

pub type Watcher {
  pub readonly possible: List<Bool>,  // the tallies that fit what this watcher knows
  pub readonly clues: List<Clue>,
}
  claim every clue in @clues {
    every place in clue.places { is_marked(@possible, place) }
  }

// Before anybody has voted, there's one tally and nothing to know.
pub fn Watcher.new() -> Watcher { Watcher { possible: [true], clues: [] } }

// Carries what the watcher knows over to the new places. A clue holds at one only if it held on
// every way there.
pub fn Watcher.following(self, links: Links) -> Watcher {
  require @possible.size == links.targets.size
  claim never panics

  clues = @clues.map(clue => Clue {
    voter: clue.voter,
    places: links.reached_only_from(@possible, clue.places),
  })

  Watcher { possible: links.reached_from(@possible), clues: distinct(clues) }
}

// The same for somebody else's vote, where each branch is the option that they chose.
pub fn Watcher.after_vote(self, links: Links, voter: Size, option_count: Size) -> Watcher {
  require @possible.size == links.targets.size
  claim never panics

  var new_clues = List.filled(option_count, Clue { voter, places: [] })
  for to in 0..links.sources.size {
    if links.only_branch(@possible, to) is some(option) { new_clues[option].places.push(to) }
  }

  var after = @following(links)
  after.add_clues(new_clues)
  after
}

// Returns the last voter whose answer the watcher would be certain of at one of the new places, or
// `found` if there's no later one than that.
pub fn Watcher.last_exposed(self, links: Links, found: Size? = none) -> Size? {
  require @possible.size == links.targets.size
  claim never panics

  var last = found
  for clue in reverse @clues {
    if last is some(voter) and voter >= clue.voter { continue }
    if not links.reached_only_from(@possible, clue.places).is_empty() { last = clue.voter }
  }

  last
}

// Watchers who allow the same tallies always will, so one can keep the clues of them all.
pub fn merged(take watchers: List<Watcher>) -> List<Watcher> {
  claim never panics

  var kept = List<Watcher>()
  for watcher in take watchers {
    if kept.find_where(other => other.possible == watcher.possible) is some(at) {
      kept[at].add_clues(watcher.clues)
    } else {
      kept.push(watcher)
    }
  }

  kept
}

fn Watcher.add_clues(edit self, clues: [Clue]) { @clues = distinct(@clues + clues) }

// Clues with the same places always will have, so only the last voter's could ever be named in a
// reason. One with no places can never hold again.
fn distinct(clues: [Clue]) -> List<Clue> {
  var kept = List<Clue>()
  for clue in clues {
    if clue.places.is_empty() { continue }
    if kept.find_where(other => other.places == clue.places) is some(at) {
      if clue.voter > kept[at].voter { kept[at] = clue }
    } else {
      kept.push(clue)
    }
  }

  kept
}

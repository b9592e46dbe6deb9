part of watcher

proof fn only_nothing_changes_nothing(marks: [Bool], places: [Size]) {
  claim if places.size == 0 { without(marks, places) == marks }
  claim if places.size > 0 and is_marked(marks, places[0]) { without(marks, places) != marks }
}

proof fn keeping_covers(watcher: Watcher, clues: [Clue]) {
  require keeps_all(watcher.clues, clues)
  claim every clue in clues {
    watcher.covers(without(watcher.possible, clue.places), clue.voter)
  } by {
    only_nothing_changes_nothing(watcher.possible, clue.places)
  }
}

pub proof fn still_covers(before: Watcher, after: Watcher, open: [Bool], voter: Int) {
  require after.stands_for(before), before.covers(open, voter)
  claim after.covers(open, voter)

  keeping_covers(after, before.clues)
}

proof fn keeps_standing_for(before: [Watcher], after: [Watcher], watcher: Watcher) {
  require before.size == after.size
  require every at, other in before { after[at] == other or after[at].stands_for(other) }
  require any other in before { other.stands_for(watcher) }
  claim any other in after { other.stands_for(watcher) }
}

pub proof fn covers_follow(
  earlier: Watcher,
  later: Watcher,
  links: Links,
  open: [Bool],
  voter: Int,
) {
  require later.follows(earlier, links), earlier.covers(open, voter)
  claim later.covers(links.image(open), voter)
}

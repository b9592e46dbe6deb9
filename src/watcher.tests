// In a yes-or-no poll, a tally's place is its number of noes.
fn vote_links(voters: Size) -> Links {
  Links(List.filled_by(voters + 1, noes => [Size(noes), Size(noes + 1)]), voters + 2)
}

fn after_votes(watcher: Watcher, from: Size, to: Size) -> Watcher {
  var after = copy watcher
  for voter in from..to { after = after.after_vote(vote_links(voter), voter, 2) }
  after
}

// The first of five voters, who said no.
fn dissenter() -> Watcher {
  after_votes(Watcher().following(vote_links(0).only(1)), 1, 5)
}

test "a unanimous tally gives everyone away, and only the last voter's clue is kept" {
  expect after_votes(Watcher(), 0, 5).clues
    == [Clue { voter: 4, places: [0] }, Clue { voter: 4, places: [5] }]
}

test "a voter's own answer rules out a tally, and makes another telling" {
  expect dissenter().possible == [false, true, true, true, true, true]
  expect dissenter().clues == [Clue { voter: 4, places: [1] }, Clue { voter: 4, places: [5] }]
}

test "a display of at most one no exposes the others to the one who said it" {
  displays = Links([[0], [0], [1], [1], [2], [2]], 3)
  expect after_votes(Watcher(), 0, 5).last_exposed(displays) is none
  expect dissenter().last_exposed(displays) == 4
}

test "watchers who allow the same tallies are merged, with the clues of both" {
  last = after_votes(Watcher(), 0, 4).following(vote_links(4).only(1))
  expect last.clues == [Clue { voter: 3, places: [1] }, Clue { voter: 3, places: [5] }]

  outsider = after_votes(Watcher(), 0, 5)
  expect merged([last, outsider, dissenter()]) == [dissenter(), outsider]
}

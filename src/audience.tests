fn after_voters(option_count: Size, voters: Size) -> Audience {
  var audience = Audience(option_count)
  for _ in 0..voters { expect audience.add_voter(1000) }
  audience
}

test "before any display, every tally is possible" {
  expect after_voters(2, 3).tallies.sorted() == [[0, 3], [1, 2], [2, 1], [3, 0]]
}

test "a voter who would make too many counts isn't added" {
  var audience = after_voters(2, 3)
  expect not audience.add_voter(9)
  expect audience.voters == 3 and audience.tallies == after_voters(2, 3).tallies
  expect audience.add_voter(10)
}

test "a display leaves the tallies that round to it" {
  var audience = after_voters(2, 20)
  audience.see(Display { step: 20, percents: [40, 60] })
  expect audience.tallies.sorted() == [[6, 14], [7, 13], [8, 12], [9, 11]]
  expect audience.vote_ranges()
    == [VoteRange { fewest: 6, most: 9 }, VoteRange { fewest: 11, most: 14 }]
}

test "the first voter is at risk at any step" {
  expect after_voters(3, 1).voter_at_risk(each(display.steps)) == 0
}

test "a first display is safe once 100% leaves room for two dissenters" {
  expect after_voters(2, each(1..9)).voter_at_risk(50) is not none
  expect after_voters(2, 9).voter_at_risk(50) is none
}

test "after an exact 40%, a move to 45% could give a latecomer away" {
  var audience = after_voters(2, 10)
  audience.see(Display { step: 5, percents: [40, 60] })
  expect audience.add_voter(1000)
  expect audience.voter_at_risk(5) == 10
  expect audience.voter_at_risk(10) == 10
  expect audience.voter_at_risk(50) is none
}

test "a later display can settle what two earlier ones left open" {
  var audience = after_voters(2, 10)
  audience.see(Display { step: 5, percents: [40, 60] })
  expect audience.add_voter(1000)
  audience.see(Display { step: 50, percents: [50, 50] })
  expect audience.add_voter(1000)
  audience.see(Display { step: 1, percents: [33, 67] })
  expect audience.tallies == [[4, 8]]
  expect audience.outsider.clues == [watcher.Clue { voter: 11, places: [0] }]
}

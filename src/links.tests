// From the three tallies of two yes-or-no answers to the four of three.
fn one_more_vote() -> Links { Links([[0, 1], [1, 2], [2, 3]], 4) }

test "marked places reach their targets" {
  expect one_more_vote().reached_from([true, false, false]) == [true, true, false, false]
  expect one_more_vote().reached_from([true, false, true]) == [true, true, true, true]
}

test "a single branch reaches only the targets on that branch" {
  expect one_more_vote().only(1).reached_from([true, false, true]) == [false, true, false, true]
}

test "a place isn't reached only from some if another marked one leads there" {
  expect one_more_vote().reached_only_from([true, true, true], [2, 0]) == [0, 3]
  expect one_more_vote().reached_only_from([true, true, true], [1]) == []
  expect one_more_vote().reached_only_from([false, true, true], [1]) == [1]
}

test "the places at the edges can only be reached by one branch" {
  links = one_more_vote()
  expect List.filled_by(4, to => links.only_branch([true, true, false], to)) == [0, none, 1, none]
}

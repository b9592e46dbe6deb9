fn updates_for(option_count: Size, answers: [Size], policy: Policy = Policy {}) -> List<Update> {
  publish(answers, option_count, policy)
}

// Returns the number of voters and the step of each update that's shown.
fn schedule(updates: [Update]) -> List<(Int, Int)> {
  var found = List<(Int, Int)>()
  for at, update in updates {
    if update is :shown(shown, _, _) { found.push((at + 1, shown.step)) }
  }

  found
}

const three_to_six = VoteRange { fewest: 3, most: 6 }
const class: List<Size> = [0, 1, 0, 0, 1, 0, 1, 1, 0, 0, 1, 0, 0, 0, 1, 0, 0, 1]

test "the first answers are withheld, and the first display is coarse" {
  updates = updates_for(2, class)
  expect updates[0] == :withheld(:unsafe(Risk { step: 50, voter: 0 }))
  expect updates[8]
    == :shown(Display { step: 50, percents: [50, 50] }, [three_to_six, three_to_six], Risk {
      step: 25,
      voter: 8,
    })
}

test "the first display comes at answer 9 with two options, and at 7 with more" {
  option_count = each(2..=6)
  first = schedule(updates_for(option_count, class[..9]))[0]
  expect first == (if option_count == 2 { 9 } else { 7 }, 50)
}

test "displays get finer as the class grows" {
  expect schedule(updates_for(2, class))
    == [(9, 50), (10, 50), (11, 50), (14, 25), (17, 20), (18, 20)]
}

test "a batch size spaces the updates out" {
  updates = updates_for(2, class, Policy { min_batch: 6 })
  expect updates[4] == :withheld(:small_batch)
  expect schedule(updates) == [(9, 50), (15, 25)]
}

test "a limit on the step delays the first display" {
  expect schedule(updates_for(2, class, Policy { coarsest: 25 })) == [(17, 25), (18, 20)]
}

test "a safe display at the finest allowed step needs no excuse" {
  expect updates_for(2, class, Policy { finest: 50 })[8]
    == :shown(Display { step: 50, percents: [50, 50] }, [three_to_six, three_to_six], none)
}

test "a display isn't replaced by a vaguer one" {
  expect updates_for(2, [0; 17])[16] == :withheld(:no_improvement(Risk { step: 25, voter: 16 }))
}

test "once there are too many counts to check, everything is withheld" {
  updates = updates_for(2, class, Policy { max_counts: 20 })
  expect updates == updates_for(2, class)

  stopped = updates_for(2, class, Policy { max_counts: 19 })
  expect stopped[..8] == updates[..8]
  expect stopped[8..].all(update => update == :withheld(:too_many_counts))
}

test "later answers don't change earlier updates" {
  count = each(0..class.size)
  expect updates_for(2, class[..count]) == updates_for(2, class)[..count]
}

test "a publisher has each update as soon as it has the answer" {
  policy = each(Policy {}, Policy { min_batch: 6 }, Policy { max_counts: 19 })
  all = updates_for(2, class, policy)
  var publisher = Publisher(2, policy)
  for at, answer in class {
    publisher.add(answer)
    expect publisher.updates == all[..at + 1]
    expect publisher.has_given_up == (policy.max_counts == 19 and at >= 8)
  }
}

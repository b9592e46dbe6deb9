// Plays a student who tries every way that a small class could have answered. None of this uses the
// program's own reasoning about what the audience knows.
import ./display { Display }
import ./helpers { Run, answers_in }
import ./model { model_percents, tally_of }
import ./publisher { Policy, Risk, Update, publish }
import ./ranking

table Class | option_count: Size | voters: Size {
  yes_or_no | 2                  | 13
  three_way | 3                  | 9
  four_way  | 4                  | 7
}

const policies: List<Policy> = [
  Policy {},
  Policy { min_batch: 3 },
  Policy { coarsest: 25 },
  Policy { finest: 50 },
  Policy { max_counts: 108 },
]

fn every_poll(option_count: Size, voters: Size) -> List<List<Size>> {
  var polls: List<List<Size>> = [[]]
  for _ in 0..voters {
    polls = polls.flat_map(poll => List.filled_by(option_count, option => poll + [Size(option)]))
  }

  polls
}

// These polls all look the same. Returns whether the voter's answer would be certain in one of
// them, to an outsider or to a classmate who knows their own.
fn is_exposed(polls: [List<Size>], voter: Size) -> Bool {
  if polls.all(poll => poll[voter] == polls[0][voter]) { return true }
  for classmate in 0..polls[0].size {
    if classmate == voter { continue }
    pairs = Set.of(polls.map(poll => (poll[classmate], poll[voter])))
    if pairs.any(pair => pairs.count(other => other.0 == pair.0) == 1) { return true }
  }

  false
}

test "everything that's published fits two answers for each voter, whatever a classmate answered" {
  set_time_limit(120s)
  class = each(Class.all)
  policy = each(policies)

  // The steps, the delays, the reasons and the ranking are all part of what the student sees.
  alike = every_poll(class.option_count, class.voters).group_by(poll => {
    updates = publish(poll, class.option_count, policy)
    rankings = updates.filter_map(update => {
      :shown(shown, ranges, _) = update else return none
      ranking.order(shown, ranges, is_ranked: true)
    })

    "{updates} {rankings}"
  })

  for _, polls in alike {
    for voter in 0..class.voters { expect not is_exposed(polls, voter) }
  }
}

test "a display's ranges of votes are those of the polls that look the same" {
  set_time_limit(120s)
  class = each(Class.all)
  alike = every_poll(class.option_count, class.voters)
    .group_by(poll => "{publish(poll, class.option_count, Policy {})}")
  var checked = 0
  for _, polls in alike {
    updates = publish(polls[0], class.option_count, Policy {})
    last = updates.find_last_where(update => update is :shown(_, _, _)) else continue
    :shown(_, ranges, _) = updates[last] else panic("that's the last display")
    for option, range in ranges {
      votes = polls.map(poll => tally_of(class.option_count, poll[..last + 1])[option])
      expect votes.min() == range.fewest and votes.max() == range.most
    }

    checked += 1
  }

  expect checked > 0
}

fn risk_in(update: Update) -> Risk? {
  match update {
    :shown(_, _, finer) => finer
    :withheld(:unsafe(risk)) | :withheld(:no_improvement(risk)) => risk
    :withheld(_) => none
  }
}

test "the risk that a reason names is real, and no later answer shares it" {
  set_time_limit(120s)
  class = each(Class.all)

  // The polls in a group look the same until the last update.
  alike = every_poll(class.option_count, class.voters)
    .group_by(poll => "{publish(poll[..class.voters - 1], class.option_count, Policy {})}")
  for _, polls in alike {
    last = publish(polls[0], class.option_count, Policy {})[class.voters - 1]
    risk = risk_in(last) else panic("a class this small is never safe at a step of 1")
    by_display =
      polls.group_by(poll => model_percents(tally_of(class.option_count, poll), risk.step))
    for voter in risk.voter..class.voters {
      expect by_display.any((_, same) => is_exposed(same, voter)) == (voter == risk.voter)
    }
  }
}

// Returns every tally of three options that would be shown as `shown`.
fn tallies_behind(shown: Display, voters: Size) -> List<List<Size>> {
  var found = List<List<Size>>()
  for first in 0..=voters {
    for second in 0..=voters - first {
      tally: List<Size> = [first, second, voters - first - second]
      if model_percents(tally, shown.step) == shown.percents { found.push(tally) }
    }
  }

  found
}

// Returns the options that someone who voted between two displays could have chosen.
fn possible_answers(earlier: [List<Size>], later: [List<Size>]) -> Set<Int> {
  var found = Set<Int>()
  for before in earlier {
    for after in later {
      if after[0] < before[0] or after[1] < before[1] or after[2] < before[2] { continue }
      for option in 0..3 {
        if after[option] > before[option] { found.add(option) }
      }
    }
  }

  found
}

test "in a larger class, two displays in a row never settle a new answer" (runs: [Run<1, 12>; 7]) {
  answers = answers_in(runs, 3)
  var earlier: List<List<Size>> = [[0, 0, 0]]
  for at, update in publish(answers, 3, Policy {}) {
    :shown(shown, _, _) = update else continue
    expect shown.percents == model_percents(tally_of(3, answers[..at + 1]), shown.step)

    later = tallies_behind(shown, at + 1)
    expect possible_answers(earlier, later).size >= 2
    earlier = later
  }
}

// A plain version of the rules in NOTES.md, which is quick enough for a real class. It keeps the
// possible tallies after every answer, and walks back through them to see who could have chosen
// what. It uses none of the program's code.

pub data Limits { finest: Int = 1, coarsest: Int = 50, batch: Int = 1 }

// The tallies that fitted the displays after each number of answers, starting with none.
type History = List<List<List<Size>>>

pub type Model { limits: Limits, history: History, shown_step: Int? = none, shown_voters: Int = 0 }

pub fn tally_of(option_count: Size, answers: [Size]) -> List<Size> {
  List.filled_by(option_count, option => Size(answers.count(answer => answer == option)))
}

// Hands out the steps one at a time, each to the option that's owed the most.
pub fn model_percents(tally: [Size], step: Int) -> List<Size> {
  var percents = List.filled(tally.size, Size(0))
  var owed = tally.map(votes => 100 * votes)
  voters = tally.sum()
  for _ in 0..100 / step {
    most = owed.max() else panic("a poll has options")
    option = owed.find(most) else panic("the most is in the list")
    percents[option] += step
    owed[option] -= step * voters
  }

  percents
}

pub fn Model.new(option_count: Size, limits: Limits) -> Model {
  Model { limits, history: [[List.filled(option_count, 0)]] }
}

// Takes the real tally after one more answer, and returns its row, with single spaces.
pub fn Model.next_row(edit self, tally: [Size]) -> Text {
  voters = @history.size
  grown = @history[voters - 1].flat_map(
    before => List.filled_by(tally.size, option => changed(before, option, 1))
  )
  @history.push(Set.of(grown).keys())
  if voters - @shown_voters < @limits.batch {
    return "{voters} withheld: waiting for a full batch of new answers"
  }

  allowed = [1, 2, 4, 5, 10, 20, 25, 50].filter(step => @limits.finest <= step <= @limits.coarsest)
  var risk = ""
  for step in allowed {
    if @shown_step is some(up) and step * voters > up * voters + 100 * (voters - @shown_voters) {
      return "{voters} withheld: {risk}, and coarser is too vague"
    }

    displays = @displays(step)
    if displays.values().flat_map(alike => @revealed_by(alike)).max() is some(voter) {
      risk = "a step of {step} could reveal answer {voter + 1}"
      continue
    }

    percents = model_percents(tally, step)
    @history[voters] = displays[percents]
    @shown_step = step
    @shown_voters = voters
    reason = if risk.is_empty() { "safe at the finest step" } else { "coarsened: {risk}" }
    return "{voters} {step} {cells(percents, displays[percents])} {reason}"
  }

  "{voters} withheld: even {risk}"
}

// Returns answers that fit all the displays, in which the voter didn't choose that option.
pub fn Model.poll_without(self, voter: Size, option: Size) -> List<Size>? {
  var polls = Map.of(@history[0], tally => (tally, List<Size>()))
  for at, possible in @history[1..] {
    var longer = Map<List<Size>, List<Size>>()
    for tally in possible {
      for chosen in 0..tally.size {
        if tally[chosen] == 0 or (at == voter and chosen == option) { continue }
        poll = polls.get(changed(tally, chosen, -1)) else continue
        longer[tally] = poll + [Size(chosen)]
      }
    }

    polls = longer
  }

  polls.values().first()
}

// Groups the latest tallies by the percentages that they'd be shown as.
fn Model.displays(self, step: Int) -> Map<List<Size>, List<List<Size>>> {
  @history[@history.size - 1].group_by(tally => model_percents(tally, step))
}

// Returns the voters who have only one possible answer, if the latest tally is one of these.
fn Model.revealed_by(self, latest: [List<Size>]) -> List<Int> {
  var revealed = List<Int>(), after = Set.of(latest)
  for voter in reverse 0..@history.size - 1 {
    var before = Set<List<Size>>(), choices = Set<Int>()
    for tally in @history[voter] {
      for option in 0..tally.size {
        if after.has(changed(tally, option, 1)) {
          before.add(tally)
          choices.add(option)
        }
      }
    }

    if choices.size < 2 { revealed.push(voter) }
    after = before
  }

  revealed
}

fn changed(tally: [Size], option: Int, votes: Int) -> List<Size> {
  var after = copy tally
  after[option] += votes
  after
}

fn cells(percents: [Size], tallies: [List<Size>]) -> Text {
  var texts = List<Text>()
  for option, percent in percents {
    votes = tallies.map(tally => tally[option]).sorted()
    (fewest, most) = (votes[0], votes[votes.size - 1])
    texts.push(if fewest == most { "{percent}% ({most})" } else { "{percent}% ({fewest}-{most})" })
  }

  texts.join(" ")
}

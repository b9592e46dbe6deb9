// A plain version of the rules in README.md and NOTES.md, which is quick enough for a class of up
// to 64. With each possible tally, it keeps what everyone could have chosen as far as each watcher
// knows, and it never merges or forgets a watcher. It uses none of the program's code.

pub data Limits { finest: Int = 1, coarsest: Int = 50, batch: Int = 1 }

// The tallies that fitted the displays after each number of answers, starting with none.
type History = List<List<List<Size>>>

// For each watcher and then each option, a bit for each voter who could have chosen it. The first
// watcher is an outsider, and then there's one for each voter and each answer that they could have
// given. If that answer is impossible, they have no bits.
type Choices = List<List<u64>>

pub type Model {
  limits: Limits,
  history: History,
  choices: Map<List<Size>, Choices>,  // for each of the latest tallies
  shown_step: Int? = none,
  shown_voters: Int = 0,
}

pub fn tally_of(option_count: Size, answers: [Size]) -> List<Size> {
  List.filled_by(option_count, option => Size(answers.count(answer => answer == option)))
}

// Hands out the steps one at a time, each to the option that's owed the most.
pub fn model_percents(tally: [Size], step: Int) -> List<Size> {
  var percents = List.filled(tally.size, Size(0))
  var owed = tally.map(votes => 100 * votes)
  voters = tally.sum()
  for _ in 0..100 / step {
    most = owed.max() else panic("a poll has options")
    option = owed.find(most) else panic("the most is in the list")
    percents[option] += step
    owed[option] -= step * voters
  }

  percents
}

pub fn Model.new(option_count: Size, limits: Limits) -> Model {
  var choices = Map<List<Size>, Choices>()
  choices[List.filled(option_count, 0)] = [List.filled(option_count, 0)]
  Model { limits, history: [choices.keys()], choices }
}

// Takes the real tally after one more answer, and returns its row, with single spaces.
pub fn Model.next_row(edit self, tally: [Size]) -> Text {
  voters = @history.size
  @add_voter()
  if voters - @shown_voters < @limits.batch {
    return "{voters} withheld: waiting for a full batch of new answers"
  }

  allowed = [1, 2, 4, 5, 10, 20, 25, 50].filter(step => @limits.finest <= step <= @limits.coarsest)
  var risk = ""
  for step in allowed {
    if @shown_step is some(up) and step * voters > up * voters + 100 * (voters - @shown_voters) {
      return "{voters} withheld: {risk}, and coarser is too vague"
    }

    displays = @displays(step)
    if displays.values().flat_map(alike => @revealed_by(alike)).max() is some(voter) {
      risk = "a step of {step} could reveal answer {voter + 1}"
      continue
    }

    percents = model_percents(tally, step)
    @history[voters] = displays[percents]
    @choices.retain((other, _) => model_percents(other, step) == percents)
    @shown_step = step
    @shown_voters = voters
    reason = if risk.is_empty() { "safe at the finest step" } else { "coarsened: {risk}" }
    return "{voters} {step} {cells(percents, displays[percents])} {reason}"
  }

  "{voters} withheld: even {risk}"
}

// Returns answers that fit all the displays, in which the voter's isn't as in `real`, and the
// classmate's is.
pub fn Model.other_poll(self, real: [Size], voter: Size, classmate: Size) -> List<Size>? {
  var polls = Map.of(@history[0], tally => (tally, List<Size>()))
  for at, possible in @history[1..] {
    var longer = Map<List<Size>, List<Size>>()
    for tally in possible {
      for chosen in 0..tally.size {
        if tally[chosen] == 0 or (at == voter and chosen == real[at]) { continue }
        if at == classmate and chosen != real[at] { continue }
        poll = polls.get(changed(tally, chosen, -1)) else continue
        longer[tally] = poll + [Size(chosen)]
      }
    }

    polls = longer
  }

  polls.values().first()
}

// Groups the latest tallies by the percentages that they'd be shown as.
fn Model.displays(self, step: Int) -> Map<List<Size>, List<List<Size>>> {
  @history[@history.size - 1].group_by(tally => model_percents(tally, step))
}

fn Model.add_voter(edit self) {
  voter = @history.size - 1
  var grown = Map<List<Size>, Choices>()
  for tally, before in @choices {
    for option in 0..tally.size {
      var after = copy before
      for watcher, edit bits in after {
        if watcher == 0 or bits.any(voters => voters != 0) { bits[option] |= u64(1) << voter }
      }

      for own in 0..tally.size {
        after.push(if own == option { after[0] } else { List.filled(tally.size, 0) })
      }

      allow(edit grown.get_or_insert(changed(tally, option, 1), after), after)
    }
  }

  @choices = grown
  @history.push(@choices.keys())
}

fn allow(edit choices: Choices, more: Choices) {
  for watcher, bits in more {
    for option, voters in bits { choices[watcher][option] |= voters }
  }
}

// Returns the voters who have only one possible answer, as far as some other watcher knows, if the
// latest tally is one of these.
fn Model.revealed_by(self, latest: [List<Size>]) -> List<Int> {
  var choices = copy @choices[latest[0]]
  for tally in latest[1..] { allow(edit choices, @choices[tally]) }

  var revealed = u64(0)
  for watcher, bits in choices {
    var once = u64(0), twice = u64(0)
    for voters in bits {
      twice |= once & voters
      once |= voters
    }

    own = if watcher == 0 { 0 } else { u64(1) << ((watcher - 1) / bits.size) }
    revealed |= once & ~twice & ~own
  }

  List.filled_by(64, voter => voter).filter(voter => ((revealed >> voter) & 1) == 1)
}

fn changed(tally: [Size], option: Int, votes: Int) -> List<Size> {
  var after = copy tally
  after[option] += votes
  after
}

fn cells(percents: [Size], tallies: [List<Size>]) -> Text {
  var texts = List<Text>()
  for option, percent in percents {
    votes = tallies.map(tally => tally[option]).sorted()
    (fewest, most) = (votes[0], votes[votes.size - 1])
    texts.push(if fewest == most { "{percent}% ({most})" } else { "{percent}% ({fewest}-{most})" })
  }

  texts.join(" ")
}

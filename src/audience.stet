// Works out what the audience can deduce from the displays that it has seen.
//
// It knows how many people had voted at each display, so only some tallies can lie behind them.
// With each of those we keep the answers that would be certain if it were the real one. An answer
// is revealed when it's certain in every tally that's still possible.
import ./display { Display, Step, Tally, round }

// A voter's answer. Voters and options are both numbered from 0.
data Vote { voter: Size, option: Size }

pub data VoteRange { fewest: Size, most: Size }

// This never holds the real answers, so nothing that's decided from it can give them away.
pub type Audience {
  option_count: Size,
  pub readonly voters: Size = 0,
  tallies: Map<Tally, List<Vote>>,
}

pub fn Audience.new(option_count: Size) -> Audience {
  var tallies = Map<Tally, List<Vote>>()
  tallies[List.filled(option_count, 0)] = []
  Audience { option_count, tallies }
}

// Returns the range of each option's votes, over the tallies that fit everything that has been
// shown.
pub fn Audience.vote_ranges(self) -> List<VoteRange> {
  List.filled_by(@option_count, option => {
    votes = @tallies.map((tally, _) => tally[option])
    (some(fewest), some(most)) = (votes.min(), votes.max()) else panic("the real tally is possible")
    VoteRange { fewest, most }
  })
}

// One more person votes, and as far as the audience knows it could be for any option. Returns
// false, and changes nothing, if the tallies would then have more than `max_counts` counts in all.
pub fn Audience.add_voter(edit self, max_counts: Int) -> Bool {
  var grown = Map<Tally, List<Vote>>()
  for tally, certain in @tallies {
    for option in 0..@option_count {
      var next = copy tally
      next[option] += 1
      add_case(edit grown, next, copy certain + [Vote { voter: @voters, option }])
      if grown.size > max_counts / @option_count { return false }
    }
  }

  @tallies = grown
  @voters += 1
  true
}

// Returns a voter whose answer would be certain after one of the displays that could now be shown
// with this step, or none if every one of them would leave every answer in doubt.
pub fn Audience.voter_at_risk(self, step: Step) -> Size? {
  var displays = Map<List<Size>, List<Vote>>()
  for tally, certain in @tallies {
    add_case(edit displays, round(tally, step).percents, certain)
  }

  for _, certain in displays {
    if certain.last() is some(vote) { return vote.voter }
  }

  none
}

// Rules out the tallies that would have been shown differently.
pub fn Audience.see(edit self, shown: Display) {
  @tallies.retain((tally, _) => round(tally, shown.step) == shown)
}

// Records one more way in which `outcome` could come about. A vote stays certain only if it's
// certain in all of them.
fn add_case(edit outcomes: Map<List<Size>, List<Vote>>, outcome: [Size], certain: [Vote]) {
  if edit outcomes.get(outcome) is some(known) {
    known.retain(vote => certain.has(vote))
  } else {
    outcomes[outcome] = certain
  }
}

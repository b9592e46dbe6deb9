// Works out what the audience can deduce from the displays that it has seen.
//
// It knows how many people had voted at each display, so only some tallies can lie behind them.
// With each of those we keep the answers that would be certain if it were the real one. An answer
// is revealed when it's certain in every tally that's still possible.
part proofs/audience

import ./display { Display, Step, Tally, round, rounds_to }
import ./doubt { is_deniable, is_deniable_given, showing, with_vote }

// A voter's answer. Voters and options are both numbered from 0.
pub data Vote { voter: Size, option: Size }

pub data VoteRange { fewest: Size, most: Size }

// This never holds the real answers, so nothing that's decided from it can give them away.
pub type Audience {
  pub readonly option_count: Size,
  pub readonly voters: Size = 0,
  pub readonly screens: ProofOnly<List<Display?>> = proof_only([]),
  tallies: Map<Tally, List<Vote>>,
}
  claim @screens.size == @voters
  claim every tally, certain in @tallies {
    lists_all_certain(tally, @option_count, @screens, certain)
  }

// Any vote that isn't listed would be in doubt, even for someone who knew the tally.
spec fn lists_all_certain(
  tally: [Int],
  option_count: Size,
  screens: [Display?],
  certain: [Vote],
) -> Bool {
  tally.size == option_count
    and (every vote in certain { vote.voter < screens.size })
    and every vote: Vote {
      certain.has(vote) or is_deniable_given(tally, option_count, screens, vote.voter, vote.option)
    }
}

pub spec fn hides_every_vote(option_count: Size, screens: [Display?]) -> Bool {
  every vote: Vote { is_deniable(option_count, screens, vote.voter, vote.option) }
}

pub spec fn Audience.allows(self, tally: Tally) -> Bool { @tallies.has(tally) }

// Whichever tally is the real one, showing it with this step leaves every answer in doubt.
pub spec fn Audience.is_safe(self, step: Step) -> Bool {
  @voters > 0 and every tally, _ in @tallies {
    every shown: Display {
      if shown.step == step and rounds_to(tally, shown) {
        hides_every_vote(@option_count, showing(@screens, shown))
      }
    }
  }
}

pub spec fn is_one_more(tally: [Int], next: [Int]) -> Bool {
  any option in 0..tally.size { next == with_vote(tally, option) }
}

pub fn Audience.new(option_count: Size) -> Audience {
  claim result.option_count == option_count and result.screens == []
  claim result.allows(List.filled(option_count, 0))

  var tallies = Map<Tally, List<Vote>>()
  tallies[List.filled(option_count, 0)] = []
  Audience { option_count, tallies }
}

// Returns the range of each option's votes, over the tallies that fit everything that has been
// shown.
pub fn Audience.vote_ranges(self) -> List<VoteRange> {
  List.filled_by(@option_count, option => {
    votes = @tallies.map((tally, _) => tally[option])
    (some(fewest), some(most)) = (votes.min(), votes.max()) else panic("the real tally is possible")
    VoteRange { fewest, most }
  })
}

// One more person votes, and as far as the audience knows it could be for any option. Returns
// false, and changes nothing, if the tallies would then have more than `max_counts` counts in all.
pub fn Audience.add_voter(edit self, max_counts: Int) -> Bool {
  claim @option_count == old @option_count
  claim if result {
    every tally: Tally {
      every next: Tally {
        if (old self).allows(tally) and is_one_more(tally, next) { @allows(next) }
      }
    }
  }

  claim if result { @screens == old @screens + [none] } else { identical(self, old self) }

  var grown = Map<Tally, List<Vote>>()
  for tally, certain in @tallies {
    invariant every key, votes in grown {
      lists_all_certain(key, @option_count, @screens + [none], votes)
    }

    invariant every key, _ in @tallies {
      every next: Tally {
        if not _rest.has(key) and is_one_more(key, next) { grown.has(next) }
      }
    }

    spec before = grown
    for option in 0..@option_count {
      invariant every key: Tally {
        if before.has(key) { grown.has(key) }
      }

      invariant every next: Tally {
        every done in 0..option {
          if next == with_vote(tally, done) { grown.has(next) }
        }
      }

      invariant every key, votes in grown {
        lists_all_certain(key, @option_count, @screens + [none], votes)
      }

      var next = copy tally
      next[option] += 1
      proof certain_after_vote(tally, @option_count, @screens, certain, Vote {
        voter: @voters,
        option,
      })

      add_case(edit grown, next, copy certain + [Vote { voter: @voters, option }])
      if grown.size > max_counts / @option_count { return false }
    }
  }

  @tallies = grown
  @voters += 1
  @screens = proof_only(@screens + [none])
  true
}

// Returns a voter whose answer would be certain after one of the displays that could now be shown
// with this step, or none if every one of them would leave every answer in doubt.
pub fn Audience.voter_at_risk(self, step: Step) -> Size? {
  require @voters > 0
  claim if result is none { @is_safe(step) }

  var displays = Map<List<Size>, List<Vote>>()
  for tally, certain in @tallies {
    invariant every percents, votes in displays {
      lists_all_revealed(@option_count, showing(@screens, Display { step, percents }), votes)
    }

    invariant every key, _ in @tallies {
      _rest.has(key) or every other: Display {
        if other.step == step and rounds_to(key, other) { displays.has(other.percents) }
      }
    }

    shown = round(tally, step)
    prove every other: Display {
      if other.step == step and rounds_to(tally, other) { other == shown }
    } by {
      display.only_one_rounding(tally, other, shown)
    }

    proof certain_after_showing(tally, @option_count, @screens, certain, shown)
    add_case(edit displays, shown.percents, certain)
  }

  for _, certain in displays {
    if certain.last() is some(vote) { return vote.voter }
  }

  none
}

// Rules out the tallies that would have been shown differently.
pub fn Audience.see(edit self, shown: Display) {
  require @voters > 0
  claim @option_count == old @option_count and @screens == showing(old @screens, shown)
  claim every tally: Tally {
    if (old self).allows(tally) and round(tally, shown.step) == shown { @allows(tally) }
  }

  @tallies.retain((tally, _) => round(tally, shown.step) == shown)
  prove every tally, certain in @tallies {
    lists_all_certain(tally, @option_count, showing(@screens, shown), certain)
  } by {
    certain_after_showing(tally, @option_count, @screens, certain, shown)
  }

  @screens = proof_only(showing(@screens, shown))
}

// Records one more way in which `outcome` could come about. A vote stays certain only if it's
// certain in all of them.
fn add_case(edit outcomes: Map<List<Size>, List<Vote>>, outcome: [Size], certain: [Vote]) {
  claim every key: List<Size> {
    outcomes.has(key) == ((old outcomes).has(key) or key == outcome)
  }

  claim every key: List<Size> {
    key == outcome or outcomes.get(key) == (old outcomes).get(key)
  }

  claim every vote: Vote {
    outcomes[outcome].has(vote)
      == (certain.has(vote) and (if (old outcomes).get(outcome) is some(known) { known.has(vote) }))
  }

  if edit outcomes.get(outcome) is some(known) {
    known.retain(vote => certain.has(vote))
  } else {
    outcomes[outcome] = certain
  }
}

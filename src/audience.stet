// Works out what the audience can deduce from the displays that it has seen.
//
// It knows how many people had voted at each display, so only some tallies can lie behind them.
// With each of those we keep the answers that would be certain if it were the real one. An answer
// is revealed when it's certain in every tally that's still possible.
part proofs/audience

import ./display { Display, Step, Tally, round, rounds_to }
import ./doubt {
  Poll, fits, has_vote, is_deniable, is_deniable_given, showing, tally_of, with_vote,
}

// A voter's answer. Voters and options are both numbered from 0.
pub data Vote { voter: Size, option: Size }

pub data VoteRange { fewest: Size, most: Size }

// This never holds the real answers, so nothing that's decided from it can give them away.
pub type Audience {
  pub readonly option_count: Size,
  pub readonly voters: Size = 0,
  pub readonly screens: ProofOnly<List<Display?>> = proof_only([]),
  tallies: Map<Tally, List<Vote>>,
}
  claim @screens.size == @voters
  claim every tally, certain in @tallies {
    lists_all_certain(tally, @option_count, @screens, certain)
  }

  claim covers_every_poll(@tallies, @option_count, @screens)

// Any vote that isn't listed would be in doubt, even for someone who knew the tally.
spec fn lists_all_certain(
  tally: [Int],
  option_count: Size,
  screens: [Display?],
  certain: [Vote],
) -> Bool {
  tally.size == option_count
    and tally.sum() == screens.size
    and (every vote in certain { vote.voter < screens.size and vote.option < option_count })
    and every vote: Vote {
      certain.has(vote) or is_deniable_given(tally, option_count, screens, vote.voter, vote.option)
    }
}

// No poll that fits the displays is left out, and the votes that are listed with its tally are
// really in it.
spec fn covers_every_poll(
  tallies: Map<Tally, List<Vote>>,
  option_count: Size,
  screens: [Display?],
) -> Bool {
  every poll: Poll {
    if fits(poll.answers, option_count, screens) {
      covers(tallies, tally_of(poll.answers, option_count), poll.answers)
    }
  }
}

spec fn covers(outcomes: Map<List<Size>, List<Vote>>, outcome: [Int], answers: [Int]) -> Bool {
  any key, certain in outcomes {
    key == outcome and every vote in certain { has_vote(answers, vote.voter, vote.option) }
  }
}

// Each range runs from the fewest votes that its option has in any poll that fits the displays, to
// the most.
pub spec fn are_exact(ranges: [VoteRange], option_count: Size, screens: [Display?]) -> Bool {
  ranges.size == option_count and every option, range in ranges {
    doubt.could_have(option_count, screens, option, range.fewest)
      and doubt.could_have(option_count, screens, option, range.most)
      and doubt.must_have(option_count, screens, option, range.fewest, range.most)
  }
}

// The display of the latest answer hasn't been chosen yet.
pub spec fn Audience.is_waiting(self) -> Bool { @voters > 0 and @screens[@voters - 1] is none }

pub spec fn hides_every_vote(option_count: Size, screens: [Display?]) -> Bool {
  every vote: Vote { is_deniable(option_count, screens, vote.voter, vote.option) }
}

pub spec fn Audience.allows(self, tally: Tally) -> Bool { @tallies.has(tally) }

// Whichever tally is the real one, showing it with this step leaves every answer in doubt.
pub spec fn Audience.is_safe(self, step: Step) -> Bool {
  @voters > 0 and every tally, _ in @tallies {
    every shown: Display {
      if shown.step == step and rounds_to(tally, shown) {
        hides_every_vote(@option_count, showing(@screens, shown))
      }
    }
  }
}

pub spec fn is_one_more(tally: [Int], next: [Int]) -> Bool {
  any option in 0..tally.size { next == with_vote(tally, option) }
}

pub fn Audience.new(option_count: Size) -> Audience {
  claim result.option_count == option_count and result.screens == []
  claim result.allows(List.filled(option_count, 0))

  var tallies = Map<Tally, List<Vote>>()
  tallies[List.filled(option_count, 0)] = []
  Audience { option_count, tallies }
}

// Returns the range of each option's votes, over the tallies that fit everything that has been
// shown.
pub fn Audience.vote_ranges(self) -> List<VoteRange> {
  proved require any tally: Tally { @allows(tally) }
  claim never panics
  claim are_exact(result, @option_count, @screens)

  List.filled_by(@option_count, option => @vote_range(option))
}

fn Audience.vote_range(self, option: Size) -> VoteRange {
  require option < @option_count
  proved require any tally: Tally { @allows(tally) }
  claim never panics
  claim doubt.could_have(@option_count, @screens, option, result.fewest)
  claim doubt.could_have(@option_count, @screens, option, result.most)
  claim doubt.must_have(@option_count, @screens, option, result.fewest, result.most)

  votes = @tallies.map((tally, _) => tally[option])
  (some(fewest), some(most)) = (votes.min(), votes.max()) else panic("the real tally is possible")
  prove every tally, certain in @tallies {
    doubt.could_have(@option_count, @screens, option, tally[option])
  } by {
    listed_is_possible(tally, @option_count, @screens, certain)
  }

  prove every tally, _ in @tallies { fewest <= tally[option] <= most }
  VoteRange { fewest, most }
}

// One more person votes, and as far as the audience knows it could be for any option. Returns
// false, and changes nothing, if the tallies would then have more than `max_counts` counts in all.
pub fn Audience.add_voter(edit self, max_counts: Int) -> Bool {
  proved require @voters < Size.max_items()
  claim never panics
  claim @option_count == old @option_count
  claim if result {
    every tally: Tally {
      every next: Tally {
        if (old self).allows(tally) and is_one_more(tally, next) { @allows(next) }
      }
    }
  }

  claim if result { @screens == old @screens + [none] } else { identical(self, old self) }
  claim result != doubt.has_too_many_counts(@option_count, old @screens + [none], max_counts)

  var grown = Map<Tally, List<Vote>>()
  for tally, certain in @tallies {
    invariant every key, votes in grown {
      lists_all_certain(key, @option_count, @screens + [none], votes)
    }

    invariant every key, votes in @tallies {
      _rest.has(key) or has_successors(grown, key, votes, @voters, @option_count)
    }

    invariant grown.size * @option_count <= max(max_counts, 0)

    spec before = grown
    for option in 0..@option_count {
      invariant grown.size * @option_count <= max(max_counts, 0)
      invariant keeps_cases(before, grown)
      invariant has_successors(grown, tally, certain, @voters, option)
      invariant every key, votes in grown {
        lists_all_certain(key, @option_count, @screens + [none], votes)
      }

      proof display.part_of_sum(tally, option)
      var next = copy tally
      next[option] += 1
      proof certain_after_vote(tally, @option_count, @screens, certain, Vote {
        voter: @voters,
        option,
      })

      spec earlier = grown
      add_case(edit grown, next, copy certain + [Vote { voter: @voters, option }])
      proof keeps_cases_twice(before, earlier, grown)
      proof keeps_successors(earlier, grown, tally, certain, @voters, option)
      if grown.size > max_counts / @option_count {
        proof too_many_listed(grown, @option_count, @screens + [none], max_counts)
        return false
      }
    }

    prove every key, votes in @tallies {
      if has_successors(before, key, votes, @voters, @option_count) {
        has_successors(grown, key, votes, @voters, @option_count)
      }
    } by {
      keeps_successors(before, grown, key, votes, @voters, @option_count)
    }
  }

  proof covered_after_vote(@tallies, grown, @option_count, @screens, @voters)
  proof few_enough_listed(grown, @option_count, @screens + [none], max_counts)
  @tallies = grown
  @voters += 1
  @screens = proof_only(@screens + [none])
  true
}

// Returns the last voter whose answer would be certain after one of the displays that could now be
// shown with this step, or none if every one of them would leave every answer in doubt.
pub fn Audience.voter_at_risk(self, step: Step) -> Size? {
  require @voters > 0
  proved require @is_waiting()
  claim never panics
  claim if result is none { @is_safe(step) }
  claim if result is some(voter) {
    doubt.is_last_at_risk(@option_count, @screens, step, voter)
  } else {
    not doubt.is_risky(@option_count, @screens, step)
  }

  var displays = Map<List<Size>, List<Vote>>()
  for tally, certain in @tallies {
    invariant every percents, votes in displays {
      lists_all_revealed(@option_count, showing(@screens, Display { step, percents }), votes)
    }

    invariant every key, _ in @tallies {
      _rest.has(key) or every other: Display {
        if other.step == step and rounds_to(key, other) { displays.has(other.percents) }
      }
    }

    invariant every key, votes in @tallies {
      _rest.has(key) or has_display_case(displays, key, votes, step)
    }

    invariant every percents, _ in displays {
      can_appear(@option_count, @screens, Display { step, percents })
    }

    shown = round(tally, step)
    prove every other: Display {
      if other.step == step and rounds_to(tally, other) { other == shown }
    } by {
      display.only_one_rounding(tally, other, shown)
    }

    proof certain_after_showing(tally, @option_count, @screens, certain, shown)
    proof listed_is_possible(tally, @option_count, @screens, certain)
    proof rounding_can_appear(tally, @option_count, @screens, shown)
    spec before = displays
    add_case(edit displays, shown.percents, certain)
    prove every key, votes in @tallies {
      if has_display_case(before, key, votes, step) { has_display_case(displays, key, votes, step) }
    } by {
      keeps_display_case(before, displays, key, votes, step)
    }
  }

  proof listed_votes_are_revealed(@tallies, displays, @option_count, @screens, step)

  last = displays.filter_map((_, certain) => certain.last()?.voter).max()
  prove if last is none { not doubt.is_risky(@option_count, @screens, step) } by {
    safe_is_not_risky(self, step)
  }

  last
}

// Rules out the tallies that would have been shown differently.
pub fn Audience.see(edit self, shown: Display) {
  require @voters > 0
  proved require @is_waiting()
  claim never panics
  claim @option_count == old @option_count and @screens == showing(old @screens, shown)
  claim every tally: Tally {
    if (old self).allows(tally) and round(tally, shown.step) == shown { @allows(tally) }
  }

  spec before = @tallies
  prove every tally, certain in @tallies { tally.sum() == @voters } by {
    listed_is_possible(tally, @option_count, @screens, certain)
  }

  @tallies.retain((tally, _) => round(tally, shown.step) == shown)
  prove every tally, certain in before {
    if rounds_to(tally, shown) { @tallies.get(tally) == certain }
  } by {
    display.only_one_rounding(tally, round(tally, shown.step), shown)
  }

  proof covered_after_showing(before, @tallies, @option_count, @screens, shown)
  prove every tally, certain in @tallies {
    lists_all_certain(tally, @option_count, showing(@screens, shown), certain)
  } by {
    certain_after_showing(tally, @option_count, @screens, certain, shown)
  }

  @screens = proof_only(showing(@screens, shown))
}

// Records one more way in which `outcome` could come about. A vote stays certain only if it's
// certain in all of them.
fn add_case(edit outcomes: Map<List<Size>, List<Vote>>, outcome: [Size], certain: [Vote]) {
  claim every key: List<Size> {
    outcomes.has(key) == ((old outcomes).has(key) or key == outcome)
  }

  claim every key: List<Size> {
    key == outcome or outcomes.get(key) == (old outcomes).get(key)
  }

  claim every vote: Vote {
    outcomes[outcome].has(vote)
      == (certain.has(vote) and (if (old outcomes).get(outcome) is some(known) { known.has(vote) }))
  }

  claim has_case(outcomes, outcome, certain) and keeps_cases(old outcomes, outcomes)

  if edit outcomes.get(outcome) is some(known) {
    known.retain(vote => certain.has(vote))
  } else {
    outcomes[outcome] = certain
  }
}

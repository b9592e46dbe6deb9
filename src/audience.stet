// Works out what the audience can deduce from the displays that it has seen.
//
// It knows how many people had voted at each display, so only some tallies can lie behind them.
// Each voter also knows their own answer, and so we follow a watcher for every answer that each of
// them could have given, and one who knows none. An answer is revealed when, for one of those, it's
// certain in every tally that's still possible.
import ./display { Display, Step, Tally, round }
import ./doubt { Poll, fits, showing }
import ./links { Links }
import ./watcher { Watcher }

pub data VoteRange { fewest: Size, most: Size }

// This never holds the real answers, so nothing that's decided from it can give them away.
pub type Audience {
  pub readonly option_count: Size,
  pub readonly voters: Size = 0,
  pub readonly screens: ProofOnly<List<Display?>> = proof_only([]),
  tallies: List<Tally>,
  outsider: Watcher,
  classmates: List<Watcher> = [],
}
  claim @screens.size == @voters

// Each range runs from the fewest votes that its option has in any poll that fits the displays, to
// the most.
pub spec fn are_exact(ranges: [VoteRange], option_count: Size, screens: [Display?]) -> Bool {
  ranges.size == option_count and every option, range in ranges {
    doubt.could_have(option_count, screens, option, range.fewest)
      and doubt.could_have(option_count, screens, option, range.most)
      and doubt.must_have(option_count, screens, option, range.fewest, range.most)
  }
}

// The display of the latest answer hasn't been chosen yet.
pub spec fn Audience.is_waiting(self) -> Bool { @voters > 0 and @screens[@voters - 1] is none }

pub fn Audience.new(option_count: Size) -> Audience {
  claim result.option_count == option_count and result.screens == []

  Audience { option_count, tallies: [List.filled(option_count, 0)], outsider: Watcher() }
}

// Returns the range of each option's votes, over the tallies that fit everything that has been
// shown.
pub fn Audience.vote_ranges(self) -> List<VoteRange> {
  proved require any poll: Poll { fits(poll.answers, @option_count, @screens) }
  claim never panics
  claim are_exact(result, @option_count, @screens)

  List.filled_by(@option_count, option => @vote_range(option))
}

fn Audience.vote_range(self, option: Size) -> VoteRange {
  require option < @option_count
  proved require any poll: Poll { fits(poll.answers, @option_count, @screens) }
  claim never panics
  claim doubt.could_have(@option_count, @screens, option, result.fewest)
  claim doubt.could_have(@option_count, @screens, option, result.most)
  claim doubt.must_have(@option_count, @screens, option, result.fewest, result.most)

  votes = @tallies.map(tally => tally[option])
  (some(fewest), some(most)) = (votes.min(), votes.max()) else panic("the real tally is possible")
  VoteRange { fewest, most }
}

// One more person votes, and as far as the audience knows it could be for any option. Returns
// false, and changes nothing, if the tallies would then have more than `max_counts` counts in all.
pub fn Audience.add_voter(edit self, max_counts: Int) -> Bool {
  proved require @voters < Size.max_items()
  claim never panics
  claim @option_count == old @option_count
  claim if result { @screens == old @screens + [none] } else { identical(self, old self) }
  claim result != doubt.has_too_many_counts(@option_count, old @screens + [none], max_counts)

  (tallies, links) = @next_tallies(max_counts) else return false
  earlier = @classmates.map(classmate => classmate.after_vote(links, @voters, @option_count))

  // The new voter knows what an outsider does, and which branch they took.
  newcomer = List.filled_by(@option_count, option => @outsider.following(links.only(option)))
  @classmates = watcher.merged(earlier + newcomer)
  @outsider = @outsider.after_vote(links, @voters, @option_count)
  @tallies = tallies
  @voters += 1
  @screens = proof_only(@screens + [none])
  true
}

// Returns the last voter whose answer would be certain, to an outsider or a classmate, after one of
// the displays that could now be shown with this step, or none if every one of them would leave
// every answer in doubt.
pub fn Audience.voter_at_risk(self, step: Step) -> Size? {
  require @voters > 0
  proved require @is_waiting()
  claim never panics
  claim if result is some(voter) {
    doubt.is_last_at_risk(@option_count, @screens, step, voter)
  } else {
    not doubt.is_risky(@option_count, @screens, step)
  }

  links = @links_to_displays(step)
  var last = @outsider.last_exposed(links)
  for classmate in @classmates { last = classmate.last_exposed(links, last) }
  last
}

// Rules out the tallies that would have been shown differently.
pub fn Audience.see(edit self, shown: Display) {
  require @voters > 0
  proved require @is_waiting()
  claim never panics
  claim @option_count == old @option_count and @screens == showing(old @screens, shown)

  (tallies, links) = @tallies_behind(shown)
  @classmates = @classmates.map(classmate => classmate.following(links))
  @outsider = @outsider.following(links)
  @tallies = tallies
  @screens = proof_only(showing(@screens, shown))
}

// Links each tally to those after one more vote, with a branch for each option.
fn Audience.next_tallies(self, max_counts: Int) -> (List<Tally>, Links)? {
  var grown = Map<Tally, ()>(), targets = List<List<Size>>()
  for tally in @tallies {
    var row = List<Size>()
    for option in 0..@option_count {
      var next = copy tally
      next[option] += 1
      row.push(grown.position_or_insert(next, ()))
      if grown.size > max_counts / @option_count { return none }
    }

    targets.push(row)
  }

  (grown.keys(), Links(targets, grown.size))
}

// Links each tally to the display that it rounds to.
fn Audience.links_to_displays(self, step: Step) -> Links {
  var displays = Map<List<Size>, ()>(), targets = List<List<Size>>()
  for tally in @tallies {
    targets.push([displays.position_or_insert(round(tally, step).percents, ())])
  }

  Links(targets, displays.size)
}

// Links each tally that rounds to the display to its place among those, and the rest to nothing.
fn Audience.tallies_behind(self, shown: Display) -> (List<Tally>, Links) {
  var kept = List<Tally>(), targets = List<List<Size>>()
  for tally in @tallies {
    if round(tally, shown.step) == shown {
      targets.push([kept.size])
      kept.push(tally)
    } else {
      targets.push([])
    }
  }

  links = Links(targets, kept.size)
  (kept, links)
}

// Works out what the audience can deduce from the displays that it has seen.
//
// It knows how many people had voted at each display, so only some tallies can lie behind them.
// Each voter also knows their own answer, and so we follow a watcher for every answer that each of
// them could have given, and one who knows none. An answer is revealed when, for one of those, it's
// certain in every tally that's still possible.
import ./display { Display, Step, Tally, round }
import ./doubt { Poll, fits, showing }
import ./knowledge { Stage }
import ./links { Links }
import ./numbering { Numbering }
import ./watcher { Watcher }

pub data VoteRange { fewest: Size, most: Size }

// This never holds the real answers, so nothing that's decided from it can give them away.
pub type Audience {
  pub readonly option_count: Size,
  pub readonly voters: Size = 0,
  pub readonly sequence: ProofOnly<List<Display?>> = proof_only([]),
  tallies: List<Tally>,
  outsider: Watcher,
  classmates: List<Watcher> = [],
}
  claim @sequence.size == @voters
  claim stage_of(@option_count, @sequence, @tallies).is_exact()
  claim stage_of(@option_count, @sequence, @tallies).is_outsider(@outsider)
  claim stage_of(@option_count, @sequence, @tallies).are_classmates(@classmates)

spec fn stage_of(option_count: Size, sequence: [Display?], tallies: [Tally]) -> Stage {
  Stage { option_count, sequence, tallies }
}

spec fn Audience.stage(self) -> Stage { stage_of(@option_count, @sequence, @tallies) }

// Each range runs from the fewest votes that its option has in any poll that fits the displays, to
// the most.
pub spec fn are_exact(ranges: [VoteRange], option_count: Size, sequence: [Display?]) -> Bool {
  ranges.size == option_count and every option, range in ranges {
    doubt.could_have(option_count, sequence, option, range.fewest)
      and doubt.could_have(option_count, sequence, option, range.most)
      and doubt.must_have(option_count, sequence, option, range.fewest, range.most)
  }
}

// The display of the latest answer hasn't been chosen yet.
pub spec fn Audience.is_waiting(self) -> Bool { @voters > 0 and @sequence[@voters - 1] is none }

pub fn Audience.new(option_count: Size) -> Audience {
  claim result.option_count == option_count and result.sequence == []

  Audience { option_count, tallies: [List.filled(option_count, 0)], outsider: Watcher() }
}

// Returns the range of each option's votes, over the tallies that fit everything that has been
// shown.
pub fn Audience.vote_ranges(self) -> List<VoteRange> {
  proved require any poll: Poll { fits(poll.answers, @option_count, @sequence) }
  claim never panics
  claim are_exact(result, @option_count, @sequence)

  List.filled_by(@option_count, option => @vote_range(option))
}

fn Audience.vote_range(self, option: Size) -> VoteRange {
  require option < @option_count
  proved require any poll: Poll { fits(poll.answers, @option_count, @sequence) }
  claim never panics
  claim doubt.could_have(@option_count, @sequence, option, result.fewest)
  claim doubt.could_have(@option_count, @sequence, option, result.most)
  claim doubt.must_have(@option_count, @sequence, option, result.fewest, result.most)

  proof knowledge.tallies_add_up(@stage())
  votes = @tallies.map(tally => tally[option])
  (some(fewest), some(most)) = (votes.min(), votes.max()) else panic("the real tally is possible")
  prove every tally in @tallies {
    doubt.could_have(@option_count, @sequence, option, tally[option])
  }

  prove every tally in @tallies { fewest <= tally[option] <= most }
  VoteRange { fewest, most }
}

// One more person votes, and as far as the audience knows it could be for any option. Returns
// false, and changes nothing, if the tallies would then have more than `max_counts` counts in all.
pub fn Audience.add_voter(edit self, max_counts: Int) -> Bool {
  proved require @voters < Size.max_items()
  claim never panics
  claim @option_count == old @option_count
  claim if result { @sequence == old @sequence + [none] } else { identical(self, old self) }
  claim result != doubt.has_too_many_counts(@option_count, old @sequence + [none], max_counts)

  (tallies, links) = @next_tallies(max_counts) else return false
  spec before = @stage()
  spec after = stage_of(@option_count, @sequence + [none], tallies)
  proof knowledge.exact_after_vote(before, after, links)
  proof knowledge.few_enough_listed(after, max_counts)
  var classmates = @classmates.map(classmate => classmate.after_vote(links, @voters, @option_count))

  // The new voter knows what an outsider does, and which branch they took.
  for option in 0..@option_count {
    invariant classmates.size == @classmates.size + option
    invariant every chosen in 0..option {
      after.is_newcomer(classmates[@classmates.size + chosen], chosen)
    }

    branch = links.only(option)
    newcomer = @outsider.following(branch)
    proof knowledge.newcomer_is_classmate(before, after, links, branch, option, @outsider, newcomer)
    classmates.push(newcomer)
  }

  proof knowledge.classmates_after_vote(before, after, links, @classmates, classmates)
  outsider = @outsider.after_vote(links, @voters, @option_count)
  proof knowledge.outsider_after_vote(before, after, links, @outsider, outsider)
  @outsider = outsider
  @classmates = watcher.merged(classmates)
  proof knowledge.classmates_after_merging(after, classmates, @classmates)
  @tallies = tallies
  @voters += 1
  @sequence = proof_only(@sequence + [none])
  true
}

// Returns the last voter whose answer would be certain, to an outsider or a classmate, after one of
// the displays that could now be shown with this step, or none if every one of them would leave
// every answer in doubt.
pub fn Audience.voter_at_risk(self, step: Step) -> Size? {
  require @voters > 0
  proved require @is_waiting()
  claim never panics
  claim if result is some(voter) {
    doubt.is_last_at_risk(@option_count, @sequence, step, voter)
  } else {
    not doubt.is_risky(@option_count, @sequence, step)
  }

  (displays, links) = @links_to_displays(step)
  var last = @outsider.last_exposed(links)
  proof knowledge.exposed_is_revealed(@stage(), displays, links, step, @outsider)
  for classmate in @classmates {
    invariant if last is some(voter) { doubt.could_reveal(@option_count, @sequence, step, voter) }

    last = classmate.last_exposed(links, last)
    proof knowledge.exposed_is_revealed(@stage(), displays, links, step, classmate)
  }

  proof knowledge.none_is_missed(
    @stage(),
    displays,
    links,
    step,
    @outsider,
    @classmates,
    last else -1,
  )
  last
}

// Rules out the tallies that would have been shown differently.
pub fn Audience.see(edit self, shown: Display) {
  require @voters > 0
  proved require @is_waiting()
  claim never panics
  claim @option_count == old @option_count and @sequence == showing(old @sequence, shown)

  (tallies, links) = @tallies_behind(shown)
  spec before = @stage()
  spec after = stage_of(@option_count, showing(@sequence, shown), tallies)
  proof knowledge.exact_after_showing(before, after, links, shown)
  outsider = @outsider.following(links)
  proof knowledge.outsider_after_showing(before, after, links, shown, @outsider, outsider)
  classmates = @classmates.map(classmate => classmate.following(links))
  proof knowledge.classmates_after_showing(before, after, links, shown, @classmates, classmates)
  @outsider = outsider
  @classmates = classmates
  @tallies = tallies
  @sequence = proof_only(showing(@sequence, shown))
}

// Links each tally to those after one more vote, with a branch for each option.
fn Audience.next_tallies(self, max_counts: Int) -> (List<Tally>, Links)? {
  proved require @voters < Size.max_items()
  claim never panics
  claim if result is some((tallies, links)) {
    @stage().votes_into(stage_of(@option_count, @sequence + [none], tallies), links)
      and (every tally in tallies { doubt.is_possible(tally, @option_count, @sequence + [none]) })
      and tallies.size * @option_count <= max(max_counts, 0)
  } else {
    doubt.has_too_many_counts(@option_count, @sequence + [none], max_counts)
  }

  var grown = Numbering(), targets = List<List<Size>>()
  for from, tally in @tallies {
    invariant targets.size == from and grown.items().size * @option_count <= max(max_counts, 0)
    invariant every next in grown.items() {
      doubt.is_possible(next, @option_count, @sequence + [none])
    }

    invariant every done, row in targets {
      row.size == @option_count and knowledge.lists_successors(row, @tallies[done], grown.items())
    }

    var row = List<Size>()
    for option in 0..@option_count {
      invariant row.size == option and knowledge.lists_successors(row, tally, grown.items())
      invariant grown.items().size * @option_count <= max(max_counts, 0)

      proof doubt.possible_after_vote(tally, @option_count, @sequence, option)
      var next = copy tally
      next[option] += 1
      row.push(grown.place_of(next))
      if grown.size() > max_counts / @option_count { return none }
    }

    targets.push(row)
  }

  links = Links(targets, grown.size())
  (grown.list(), links)
}

// Links each tally to the display that it rounds to. Only proofs need those displays' percentages.
fn Audience.links_to_displays(self, step: Step) -> (ProofOnly<List<List<Size>>>, Links) {
  proved require @is_waiting()
  claim never panics
  claim @stage().rounds_into(result.0, result.1, step)

  proof knowledge.tallies_add_up(@stage())
  var displays = Numbering(), targets = List<List<Size>>()
  for from, tally in @tallies {
    invariant targets.size == from

    targets.push([displays.place_of(round(tally, step).percents)])
  }

  (proof_only(displays.items()), Links(targets, displays.size()))
}

// Links each tally that rounds to the display to its place among those, and the rest to nothing.
fn Audience.tallies_behind(self, shown: Display) -> (List<Tally>, Links) {
  proved require @is_waiting()
  claim never panics
  claim @stage()
    .narrows_into(stage_of(@option_count, showing(@sequence, shown), result.0), result.1, shown)
  claim every tally in result.0 {
    doubt.is_possible(tally, @option_count, showing(@sequence, shown))
  }

  proof knowledge.tallies_add_up(@stage())
  var kept = List<Tally>(), targets = List<List<Size>>()
  for from, tally in @tallies {
    invariant targets.size == from and kept.all_distinct(other => other)
    invariant every other in kept { @tallies[..from].has(other) }

    rounded = round(tally, shown.step)
    prove if display.rounds_to(tally, shown) { rounded == shown } by {
      display.only_one_rounding(tally, rounded, shown)
    }

    if rounded == shown {
      proof doubt.possible_after_showing(tally, @option_count, @sequence, shown)
      targets.push([kept.size])
      kept.push(tally)
    } else {
      targets.push([])
    }
  }

  links = Links(targets, kept.size)
  (kept, links)
}

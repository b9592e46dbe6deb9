// Chooses the order in which a display lists its options.
//
// It must not be given the real tally. If two options with the same percentage changed places when
// one overtook the other, that would reveal the answer that did it.
part proofs/ranking

import ./audience { VoteRange }
import ./display { Display }
import ./doubt { tally_of }
import ./publisher { Policy, publish, sequence_of }

spec fn lists_each_once(listed: [Int], option_count: Int) -> Bool {
  listed.size == option_count
    and (every option in listed { 0 <= option < option_count })
    and every option in 0..option_count { listed.count_of(option) == 1 }
}

// The display itself puts the option above the other.
spec fn outranks(option: Int, other: Int, percents: [Int], ranges: [VoteRange]) -> Bool {
  0 <= option < percents.size == ranges.size
    and 0 <= other < percents.size
    and if percents[option] == percents[other] {
      ranges[other].most < ranges[option].fewest
    } else {
      percents[other] < percents[option]
    }
}

// No option is below one that it outranks.
spec fn is_descending(listed: [Int], percents: [Int], ranges: [VoteRange]) -> Bool {
  every lower in 0..listed.size {
    every upper in 0..lower { not outranks(listed[lower], listed[upper], percents, ranges) }
  }
}

// An option passes an earlier one only if it outranks that, or one that's between them.
spec fn moves_only_to_pass(listed: [Int], percents: [Int], ranges: [VoteRange]) -> Bool {
  every lower in 0..listed.size {
    every upper in 0..lower {
      listed[upper] < listed[lower] or any passed in upper + 1..=lower {
        outranks(listed[upper], listed[passed], percents, ranges)
      }
    }
  }
}

spec fn has_ranges(percents: [Int], ranges: [VoteRange]) -> Bool {
  ranges.size == percents.size and every range in ranges { range.fewest <= range.most }
}

// The options are in their own order, or if they're ranked, in the display's.
spec fn is_in_order(listed: [Int], percents: [Int], ranges: [VoteRange], is_ranked: Bool) -> Bool {
  if not is_ranked {
    return every place, option in listed { option == place }
  }

  if has_ranges(percents, ranges) {
    is_descending(listed, percents, ranges) and moves_only_to_pass(listed, percents, ranges)
  } else {
    true
  }
}

// Returns the numbers of the options, from the top.
//
// Ranking puts the most votes first, as far as the percentages and the ranges show. It can't be a
// sort, since one range may overlap two others that don't overlap each other.
pub fn order(shown: Display, ranges: [VoteRange], is_ranked: Bool) -> List<Size> {
  claim lists_each_once(result, shown.percents.size)
  claim is_in_order(result, shown.percents, ranges, is_ranked)

  var listed = List<Size>()
  for option in 0..shown.percents.size {
    invariant lists_each_once(listed, option)
    invariant is_in_order(listed, shown.percents, ranges, is_ranked)

    place =
      listed.find_where(other => is_ranked and is_ahead(option, other, shown.percents, ranges))
    listed.insert(place else listed.size, option)
  }

  listed
}

fn is_ahead(option: Size, other: Size, percents: [Size], ranges: [VoteRange]) -> Bool {
  percents[option] > percents[other]
    or (percents[option] == percents[other] and ranges[option].fewest > ranges[other].most)
}

// Some two options have the same percentage, and ranges that share a number.
pub fn is_too_close_to_call(shown: Display, ranges: [VoteRange]) -> Bool {
  require ranges.size == shown.percents.size
  claim result == any option in 0..shown.percents.size {
    any other in 0..option {
      shown.percents[option] == shown.percents[other]
        and ranges[option].fewest <= ranges[other].most
        and ranges[other].fewest <= ranges[option].most
    }
  }

  for option in 0..shown.percents.size {
    for other in 0..option {
      if not is_ahead(option, other, shown.percents, ranges)
          and not is_ahead(other, option, shown.percents, ranges) {
        return true
      }
    }
  }

  false
}

// Two options are in the order of their votes, and then of the list, unless they have the same
// percentage and their ranges overlap.
spec fn is_by_votes(listed: [Int], votes: [Int], percents: [Int], ranges: [VoteRange]) -> Bool {
  lists_each_once(listed, votes.size)
    and percents.size == ranges.size == votes.size
    and every place, lower in listed {
      every upper in listed[..place] {
        percents[upper] >= percents[lower]
          and (votes[upper] > votes[lower]
            or (votes[upper] == votes[lower] and upper < lower)
            or (percents[upper] == percents[lower]
              and ranges[upper].fewest <= ranges[lower].most
              and ranges[lower].fewest <= ranges[upper].most))
      }
    }
}

// So although it never sees the votes, every display of a real poll is ranked by them.
pub proof fn follows_the_votes(answers: [Size], option_count: Size, policy: Policy, at: Size) {
  require option_count >= 2, every answer in answers { answer < option_count }
  require at < answers.size <= Size.max_items()
  claim if publish(answers, option_count, policy) returns updates {
    if updates[at] is :shown(shown, ranges, _) {
      if order(shown, ranges, is_ranked: true) returns listed {
        is_by_votes(listed, tally_of(answers[..at + 1], option_count), shown.percents, ranges)
          and moves_only_to_pass(listed, shown.percents, ranges)
      }
    }
  }

  updates = publish(answers, option_count, policy)
  if updates[at] is :shown(shown, ranges, _) {
    votes = tally_of(answers[..at + 1], option_count)
    sequence = sequence_of(updates)[..at + 1]
    prove doubt.fits(answers[..at + 1], option_count, sequence)
    prove audience.are_exact(ranges, option_count, sequence)
    doubt.tally_adds_up(answers[..at + 1], option_count)
    descends_by_votes(order(shown, ranges, is_ranked: true), votes, shown, ranges)
  }
}

// Unless a display is too close to call, no option is above one with more votes.
pub proof fn is_right_unless_too_close(
  answers: [Size],
  option_count: Size,
  policy: Policy,
  at: Size,
) {
  require option_count >= 2, every answer in answers { answer < option_count }
  require at < answers.size <= Size.max_items()
  claim if publish(answers, option_count, policy) returns updates {
    if updates[at] is :shown(shown, ranges, _)
        and is_too_close_to_call(shown, ranges) returns false {
      if order(shown, ranges, is_ranked: true) returns listed {
        votes = tally_of(answers[..at + 1], option_count)
        every place, lower in listed {
          every upper in listed[..place] { votes[upper] >= votes[lower] }
        }
      }
    }
  }

  follows_the_votes(answers, option_count, policy, at)
}

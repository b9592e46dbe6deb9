// Decides, after each answer, whether to update the display and how coarsely.
//
// `publish` gives each answer to `Publisher.add`, which has `plan` choose a step or a delay without
// seeing the answers. The promises are `publish`'s claims, and those in promises.stet.
part promises, proofs/publisher

import ./audience { Audience, VoteRange, are_exact }
import ./display { Display, Step, Tally }
import ./doubt { Poll, fits, hides_every_vote, showing, tally_of }
import ./schedule

// The number of possible tallies grows very fast with the number of options. This many counts take
// about a gigabyte, or two if there are few options.
pub const default_max_counts = 20_000_000

// The lecturer's choices.
pub data Policy {
  finest: Step = 1,
  coarsest: Step = 50,
  min_batch: Int = 1,                    // the fewest new answers that an update may have
  max_counts: Int = default_max_counts,  // over all the tallies that could be the real one
} where finest <= coarsest

// A display with this step could make this voter's answer certain, and no later voter's.
pub data Risk { step: Step, voter: Size }

// Why an update isn't shown.
pub type Obstacle =
  | small_batch
  | too_many_counts
  | unsafe(Risk)          // at every step, of which this is the coarsest
  | no_improvement(Risk)  // at every step up to this one, and coarser ones aren't worth showing

// One that's shown comes with the counts that could lie behind it, and with what was wrong with the
// next finer step, if the policy allows one.
pub type Update =
  | shown(display: Display, ranges: List<VoteRange>, finer: Risk?)
  | withheld(Obstacle)

// The display that's up, with the ranges of votes behind it and the number of answers that it
// counts.
pub data LatestDisplay { shown: Display, ranges: List<VoteRange>, counted: Size }

// Returns the update that follows each answer. None of them depends on a later answer.
pub fn publish(answers: [Size], option_count: Size, policy: Policy) -> List<Update> {
  require option_count >= 2, every answer in answers { answer < option_count }
  claim never panics
  claim terminates
  claim result.size == answers.size

  // Each display is the rounding of the answers so far.
  claim fits(answers, option_count, sequence_of(result))

  // No display misleads.
  claim every at, update in result {
    is_truthful(update, tally_of(answers[..at + 1], option_count))
  }

  // The ranges of votes are neither wider nor narrower than the displays so far allow.
  claim every at, update in result {
    has_exact_ranges(update, option_count, sequence_of(result)[..at + 1])
  }

  // An update is shown whenever it can be, at the finest safe step, and every reason is true.
  claim every at, update in result {
    schedule.is_justified(update, option_count, sequence_of(result)[..at] + [none], policy)
  }

  // It gives up exactly when it reaches the limit on the possible counts.
  claim every at, update in result {
    schedule.gives_up(update) == schedule.must_give_up(
      result[..at],
      option_count,
      sequence_of(result)[..at] + [none],
      policy,
    )
  }

  // Whatever a voter answered, the class could have produced all the same displays without that.
  claim every voter in 0..answers.size {
    any other: Poll {
      fits(other.answers, option_count, sequence_of(result))
        and other.answers[voter] != answers[voter]
    }
  }

  // That's still so for any one classmate, who knows their own answer.
  claim every voter in 0..answers.size {
    every classmate in 0..answers.size {
      classmate == voter or any other: Poll {
        fits(other.answers, option_count, sequence_of(result))
          and other.answers[classmate] == answers[classmate]
          and other.answers[voter] != answers[voter]
      }
    }
  }

  var publisher = Publisher(option_count, policy)
  for at, answer in answers {
    invariant publisher.option_count == option_count and publisher.policy == policy
    invariant publisher.answers == answers[..at]

    publisher.add(answer)
  }

  proof none_is_exposed(answers, option_count, sequence_of(publisher.updates))
  take publisher.updates
}

// A poll in progress, with the update that followed each answer so far.
pub type Publisher {
  pub readonly option_count: Size,
  pub readonly policy: Policy,
  pub readonly answers: ProofOnly<List<Size>> = proof_only([]),
  pub readonly updates: List<Update> = [],
  pub readonly latest: LatestDisplay? = none,
  pub readonly has_given_up: Bool = false,
  tally: Tally,
  audience: Audience,
}
  claim @option_count >= 2 and @audience.option_count == @option_count
  claim are_published(@updates, @answers, @option_count, @policy)
  claim every at, update in @updates {
    is_truthful(update, tally_of(@answers[..at + 1], @option_count))
  }

  claim @has_given_up == (@updates.last() is some(update) and schedule.gives_up(update))
  claim @tally == tally_of(@answers, @option_count)
  claim @has_given_up or @audience.sequence == sequence_of(@updates)
  claim is_latest(@latest, sequence_of(@updates), @policy)
  claim if @latest is some(up) {
    @updates[up.counted - 1] is :shown(_, ranges, _) and ranges == up.ranges
  }

pub fn Publisher.new(option_count: Size, policy: Policy) -> Publisher {
  require option_count >= 2
  claim result.option_count == option_count and result.policy == policy and result.answers == []

  Publisher {
    option_count,
    policy,
    tally: List.filled(option_count, 0),
    audience: Audience(option_count),
  }
}

// Takes one more answer, and adds its update.
pub fn Publisher.add(edit self, answer: Size) {
  require answer < @option_count, @updates.size < Size.max_items()
  claim never panics
  claim @option_count == old @option_count and @policy == old @policy
  claim @answers == old @answers + [answer]
  claim (old @updates).is_prefix_of(@updates)

  spec earlier = @updates
  proof doubt.tally_grows(@answers, @option_count, answer)
  proof doubt.hidden_after_withholding(@option_count, sequence_of(earlier))
  @answers = proof_only(@answers + [answer])
  @tally[answer] += 1

  // Once the audience has missed a voter, nothing more can be checked.
  @has_given_up = @has_given_up or not @audience.add_voter(@policy.max_counts)
  decision: Plan = if @has_given_up {
    :withhold(:too_many_counts)
  } else {
    plan(@audience, @latest, @policy)
  }

  match decision {
    :withhold(obstacle) => {
      @updates.push(:withheld(obstacle))
      prove sequence_of(@updates) == sequence_of(earlier) + [none]
    }
    :show(step, finer) => {
      proof doubt.tally_adds_up(@answers, @option_count)
      shown = display.round(@tally, step)
      proof doubt.hidden_after_showing(@option_count, @audience.sequence, shown)
      @audience.see(shown)
      proof doubt.is_witness(Poll { answers: @answers }, @option_count, @audience.sequence)
      ranges = @audience.vote_ranges()
      @latest = LatestDisplay { shown, ranges, counted: @audience.voters }
      @updates.push(:shown(shown, ranges, finer))
      prove sequence_of(@updates) == @audience.sequence
    }
  }

  proof one_more_update(
    earlier,
    @updates[earlier.size],
    old @answers,
    answer,
    @option_count,
    @policy,
  )
}

// What to do about an update, decided before looking at the answers.
type Plan = show(step: Step, finer: Risk?) | withhold(Obstacle)

// Chooses the finest step that's safe. It must not be given the real tally: if a step were refused
// because of the real answers, the refusal would tell the audience what the display would have.
fn plan(audience: Audience, latest: LatestDisplay?, policy: Policy) -> Plan {
  proved require audience.is_waiting() and is_latest(latest, audience.sequence, policy)
  claim never panics
  claim match result {
    :show(step, finer) =>
      schedule.is_right_step(step, finer, audience.option_count, audience.sequence, policy)
    :withhold(obstacle) => obstacle is not :too_many_counts
      and schedule.is_real_obstacle(obstacle, audience.option_count, audience.sequence, policy)
  }

  new_voters = audience.voters - (latest?.counted else 0)
  if new_voters < policy.min_batch { return :withhold(:small_batch) }

  var finer: Risk? = none
  for at, step in display.steps {
    invariant if finer is some(risk) {
      schedule.rules_out_steps(risk, audience.option_count, audience.sequence, policy)
        and at > 0
        and risk.step == min(display.steps[at - 1], policy.coarsest)
    } else {
      at == 0 or display.steps[at - 1] < policy.finest
    }

    proof steps_are_in_order(at)
    if step < policy.finest or step > policy.coarsest { continue }
    if finer is some(risk)
        and latest is some(up)
        and not is_worth_showing(step, up, audience.voters) {
      proof coarser_is_vaguer(audience.sequence, step)
      return :withhold(:no_improvement(risk))
    }

    prove not schedule.is_too_vague(audience.sequence, step)
    voter = audience.voter_at_risk(step) else return :show(step, finer)
    finer = Risk { step, voter }
  }

  :withhold(:unsafe(finer else panic("the policy's finest step is always tried")))
}

// The display that's up is off by at most its step, plus the share of the voters who came after it.
// A coarser step than that would replace it with something vaguer, so it's better to wait.
fn is_worth_showing(step: Step, up: LatestDisplay, voters: Size) -> Bool {
  (step - up.shown.step) * voters <= 100 * (voters - up.counted)
}

// What the audience sees after each answer.
pub spec fn sequence_of(updates: [Update]) -> [Display?] {
  updates.map(update => if update is :shown(shown, _, _) { some(shown) } else { none })
}

pub spec fn is_truthful(update: Update, tally: [Int]) -> Bool {
  if update is :shown(shown, _, _) {
    shown.percents.sum() == 100
      and display.is_within_a_step(tally, shown.percents, shown.step)
      and display.keeps_order(tally, shown.percents)
  } else {
    true
  }
}

// `sequence` ends with this update's.
pub spec fn has_exact_ranges(update: Update, option_count: Size, sequence: [Display?]) -> Bool {
  if update is :shown(_, ranges, _) { are_exact(ranges, option_count, sequence) } else { true }
}

// These are the updates that the rules call for, one for each answer, and they give none away.
pub spec fn are_published(
  updates: [Update],
  answers: [Int],
  option_count: Size,
  policy: Policy,
) -> Bool {
  fits(answers, option_count, sequence_of(updates))
    and hides_every_vote(option_count, sequence_of(updates))
    and all_keep_rules(updates, option_count, policy)
}

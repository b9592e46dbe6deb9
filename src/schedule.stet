// Says when an update has to be shown, at what step, and which reason it has to give. This is only
// used by claims and proofs, and shares no code with the publisher that it judges.
//
// `sequence` ends with a none for the update that's being judged.
import ./display { Display, Step }
import ./doubt { is_last_at_risk, is_risky }
import ./publisher { Obstacle, Policy, Risk, Update }

pub spec fn is_justified(
  update: Update,
  option_count: Size,
  sequence: [Display?],
  policy: Policy,
) -> Bool {
  match update {
    :shown(shown, _, finer) => is_right_step(shown.step, finer, option_count, sequence, policy)
    :withheld(obstacle) => is_real_obstacle(obstacle, option_count, sequence, policy)
  }
}

// The step is the finest safe one that the lecturer allows, and the reason is about the one before.
pub spec fn is_right_step(
  step: Int,
  finer: Risk?,
  option_count: Size,
  sequence: [Display?],
  policy: Policy,
) -> Bool {
  has_full_batch(sequence, policy)
    and policy.finest <= step <= policy.coarsest
    and not is_risky(option_count, sequence, step)
    and not is_too_vague(sequence, step)
    and if finer is some(risk) {
      rules_out_steps(risk, option_count, sequence, policy) and is_next_step(risk.step, step)
    } else {
      step == policy.finest
    }
}

pub spec fn is_real_obstacle(
  obstacle: Obstacle,
  option_count: Size,
  sequence: [Display?],
  policy: Policy,
) -> Bool {
  match obstacle {
    :small_batch => not has_full_batch(sequence, policy)
    :too_many_counts => true  // `must_give_up` judges this one.
    :unsafe(risk) => has_full_batch(sequence, policy)
      and rules_out_steps(risk, option_count, sequence, policy)
      and risk.step == policy.coarsest
    :no_improvement(risk) => has_full_batch(sequence, policy)
      and rules_out_steps(risk, option_count, sequence, policy)
      and risk.step < policy.coarsest
      and every step: Step { step <= risk.step or is_too_vague(sequence, step) }
  }
}

// There are more possible counts than the lecturer allows, or there were at an earlier update.
pub spec fn must_give_up(
  earlier: [Update],
  option_count: Size,
  sequence: [Display?],
  policy: Policy,
) -> Bool {
  (earlier.last() is some(previous) and gives_up(previous))
    or doubt.has_too_many_counts(option_count, sequence, policy.max_counts)
}

pub spec fn gives_up(update: Update) -> Bool { update is :withheld(:too_many_counts) }

// The risk is real and is what stops its step, and no finer step that's allowed is safe either.
pub spec fn rules_out_steps(
  risk: Risk,
  option_count: Size,
  sequence: [Display?],
  policy: Policy,
) -> Bool {
  policy.finest <= risk.step <= policy.coarsest
    and is_last_at_risk(option_count, sequence, risk.step, risk.voter)
    and not is_too_vague(sequence, risk.step)
    and every step: Step {
      if policy.finest <= step <= risk.step { is_risky(option_count, sequence, step) }
    }
}

pub spec fn is_next_step(finer: Int, coarser: Int) -> Bool {
  finer < coarser and every step: Step { step <= finer or step >= coarser }
}

pub spec fn has_full_batch(sequence: [Display?], policy: Policy) -> Bool {
  sequence.size - counted(sequence) >= policy.min_batch
}

// The step is above that of the display that's up, plus the share of the voters who came after it.
pub spec fn is_too_vague(sequence: [Display?], step: Int) -> Bool {
  latecomers = sequence.size - counted(sequence)
  counted(sequence) > 0
    and sequence[counted(sequence) - 1] is some(up)
    and step * sequence.size > up.step * sequence.size + 100 * latecomers
}

// The number of answers that the latest display counts, or 0 if there hasn't been one.
pub spec fn counted(sequence: [Display?]) -> Int {
  claim 0 <= result <= sequence.size and (result == 0 or sequence[result - 1] is not none)
  claim every at in result..sequence.size { sequence[at] is none }

  if sequence.size == 0 or sequence[sequence.size - 1] is not none { return sequence.size }
  counted(sequence[..sequence.size - 1])
}

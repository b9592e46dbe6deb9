// Decides, after each answer, whether to update the display and how coarsely.
import ./audience { Audience, VoteRange }
import ./display { Display, Step, Tally }

// The number of possible tallies grows very fast with the number of options. This many counts take
// up to about a gigabyte.
pub const default_max_counts = 20_000_000

// The lecturer's choices.
pub data Policy {
  finest: Step = 1,
  coarsest: Step = 50,
  min_batch: Int = 1,                    // the fewest new answers that an update may have
  max_counts: Int = default_max_counts,  // over all the tallies that could be the real one
} where finest <= coarsest

// A display with this step could make this voter's answer certain.
pub data Risk { step: Step, voter: Size }

// Why an update isn't shown.
pub type Obstacle =
  | small_batch
  | too_many_counts
  | unsafe(Risk)          // at every step, of which this is the coarsest
  | no_improvement(Risk)  // at every step up to this one, and coarser ones aren't worth showing

// One that's shown comes with the counts that could lie behind it, and with what was wrong with the
// next finer step, if the policy allows one.
pub type Update =
  | shown(display: Display, ranges: List<VoteRange>, finer: Risk?)
  | withheld(Obstacle)

// What to do about an update, decided before looking at the answers.
type Plan = show(step: Step, finer: Risk?) | withhold(Obstacle)

// The display that's up, and the number of answers that it counts.
data Screen { step: Step, voters: Size }

// Returns the update that follows each answer. None of them depends on a later answer.
pub fn publish(answers: [Size], option_count: Size, policy: Policy) -> List<Update> {
  require option_count >= 2, every answer in answers { answer < option_count }

  var updates = List<Update>(), tally: Tally = List.filled(option_count, 0)
  var audience = Audience(option_count), screen: Screen? = none
  for answer in answers {
    if not audience.add_voter(policy.max_counts) { break }
    tally[answer] += 1
    match plan(audience, screen, policy) {
      :withhold(obstacle) => updates.push(:withheld(obstacle))
      :show(step, finer) => {
        shown = display.round(tally, step)
        audience.see(shown)
        screen = Screen { step, voters: audience.voters }
        updates.push(:shown(shown, audience.vote_ranges(), finer))
      }
    }
  }

  // Once the audience has missed a voter, nothing more can be checked.
  updates.grow_to(answers.size, :withheld(:too_many_counts))
  updates
}

// Chooses the finest step that's safe. It must not be given the real tally: if a step were refused
// because of the real answers, the refusal would tell the audience what the display would have.
fn plan(audience: Audience, screen: Screen?, policy: Policy) -> Plan {
  new_voters = audience.voters - (screen?.voters else 0)
  if new_voters < policy.min_batch { return :withhold(:small_batch) }

  var finer: Risk? = none
  for step in display.steps {
    if step < policy.finest or step > policy.coarsest { continue }
    if finer is some(risk)
        and screen is some(up)
        and not is_worth_showing(step, up, audience.voters) {
      return :withhold(:no_improvement(risk))
    }

    voter = audience.voter_at_risk(step) else return :show(step, finer)
    finer = Risk { step, voter }
  }

  :withhold(:unsafe(finer else panic("the policy's finest step is always tried")))
}

// The display that's up is off by at most its step, plus the share of the voters who came after it.
// A coarser step than that would replace it with something vaguer, so it's better to wait.
fn is_worth_showing(step: Step, screen: Screen, voters: Size) -> Bool {
  (step - screen.step) * voters <= 100 * (voters - screen.voters)
}

// Lays out the sequence of displays for the lecturer, with the reason for each.
//
// Nothing here sees an answer or the real tally, so the report gives away no more than the
// displays.
import unicode
import ./audience { Audience }
import ./display { Tally }
import ./publisher { Obstacle, Risk, Update }

pub type Report {
  option_count: Size,
  rows: List<List<Text>>,
  answers: Size = 0,
  displays: Size = 0,
  answers_shown: Size = 0,  // how many the last display counts
}

pub fn Report.new(labels: [Text]) -> Report {
  heading: List<Text> = ["answers", "step"]
  Report { option_count: labels.size, rows: [heading + labels + ["reason"]] }
}

// Adds the row for the next answer. `audience` has already seen the update.
pub fn Report.add(edit self, update: Update, audience: Audience) {
  @answers += 1
  var row: List<Text> = ["{@answers}"]
  match update {
    :shown(shown, finer) => {
      tallies = audience.possible_tallies()
      row.push("{shown.step}")
      for option, percent in shown.percents {
        row.push("{percent}%".pad_start(4) + " ({vote_range(tallies, option)})")
      }

      row.push(
        if finer is some(risk) { "coarsened: {describe(risk)}" } else { "safe at the finest step" }
      )
      @displays += 1
      @answers_shown = @answers
    }
    :withheld(obstacle) => {
      row.grow_by(1 + @option_count, "")
      row.push("withheld: {explain(obstacle)}")
    }
  }

  @rows.push(row)
}

pub fn Report.text(self) -> Text {
  if @answers == 0 { return "There are no answers yet.\n" }
  unicode.format_table(@rows, [:right, :right]) + "\n{@summary()}\n"
}

fn Report.summary(self) -> Text {
  answers = @answers.with_noun("answer")
  if @displays == 0 { return "Nothing can be shown yet for {answers}." }
  "{@displays.with_noun("display")} for {answers}. The last one counts {@answers_shown.with_commas()} of them."
}

// Returns the fewest and the most votes that the option could have, as in "3-5".
fn vote_range(tallies: [Tally], option: Size) -> Text {
  votes = tallies.map(tally => tally[option])
  (some(fewest), some(most)) = (votes.min(), votes.max()) else panic("the real tally is possible")
  if fewest == most { "{most}" } else { "{fewest}-{most}" }
}

fn explain(obstacle: Obstacle) -> Text {
  match obstacle {
    :small_batch => "waiting for a full batch of new answers"
    :too_many_counts => "there are too many possible counts to check"
    :unsafe(risk) => "even {describe(risk)}"
    :no_improvement(risk) => "{describe(risk)}, and coarser is too vague"
  }
}

fn describe(risk: Risk) -> Text { "a step of {risk.step} could reveal answer {risk.voter + 1}" }

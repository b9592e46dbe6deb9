// Lays out the sequence of displays for the lecturer, with the reason for each.
//
// Nothing here sees an answer or the real tally, so the report gives away no more than the
// displays.
import unicode
import ./audience { VoteRange }
import ./publisher { Obstacle, Risk, Update }
import ./ranking

// Any other change would start a second sequence, and the two together could reveal answers.
pub const gave_up = "gave up checking. Raise --max-counts, and change nothing else"

// There's one update for each answer.
pub fn format(labels: [Text], updates: [Update]) -> Text {
  if updates.is_empty() { return ending(updates) }

  heading: List<Text> = ["answers", "step"]
  var rows: List<List<Text>> = [heading + labels + ["reason"]]
  for at, update in updates { rows.push(row(at + 1, update, labels.size)) }
  unicode.format_table(rows, [:right, :right]) + ending(updates)
}

// A live poll's line for the update after this many answers.
pub fn line(labels: [Text], answers: Int, update: Update, is_ranked: Bool) -> Text {
  var text = "{answers}: "
  if update is :shown(shown, ranges, _) {
    text.add("step {shown.step}")
    for option in ranking.order(shown, ranges, is_ranked) {
      text.add(", {labels[option]} {shown.percents[option]}% ({format_range(ranges[option])})")
    }

    text.add("; ")
  }

  // A table of one cell replaces an option's control characters, as the whole table does.
  unicode.format_table([[text + reason(update)]], [])
}

// What follows the last update.
pub fn ending(updates: [Update]) -> Text {
  if updates.is_empty() { "There are no answers yet.\n" } else { "\n{summary(updates)}\n" }
}

fn row(answers: Int, update: Update, option_count: Size) -> List<Text> {
  var cells: List<Text> = ["{answers}"]
  match update {
    :shown(shown, ranges, _) => {
      cells.push("{shown.step}")
      for option, percent in shown.percents {
        cells.push("{percent}%".pad_start(4) + " ({format_range(ranges[option])})")
      }
    }
    :withheld(_) => cells.grow_by(1 + option_count, "")
  }

  cells.push(reason(update))
  cells
}

fn reason(update: Update) -> Text {
  match update {
    :shown(_, _, some(risk)) => "coarsened: {describe(risk)}"
    :shown(_, _, none) => "safe at the finest step"
    :withheld(obstacle) => "withheld: {explain(obstacle)}"
  }
}

fn summary(updates: [Update]) -> Text {
  answers = updates.size.with_noun("answer")
  last = updates.find_last_where(is_shown) else return "Nothing can be shown yet for {answers}."
  displays = updates.count(is_shown).with_noun("display")
  "{displays} for {answers}. The last one counts {(last + 1).with_commas()} of them."
}

fn is_shown(update: Update) -> Bool { update is :shown(_, _, _) }

fn format_range(range: VoteRange) -> Text {
  if range.fewest == range.most { "{range.most}" } else { "{range.fewest}-{range.most}" }
}

fn explain(obstacle: Obstacle) -> Text {
  match obstacle {
    :small_batch => "waiting for a full batch of new answers"
    :too_many_counts => "there are too many possible counts to check"
    :unsafe(risk) => "even {describe(risk)}"
    :no_improvement(risk) => "{describe(risk)}, and coarser is too vague"
  }
}

fn describe(risk: Risk) -> Text { "a step of {risk.step} could reveal answer {risk.voter + 1}" }

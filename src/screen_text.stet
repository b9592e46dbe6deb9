// Lays out the text of the screen.
import unicode
import ./publisher { LatestDisplay }
import ./ranking

// A screen's first line.
pub const heading = "Poll results"

// A screen's last line is the first of these, or starts with the second.
const waiting_line = "Waiting for enough answers."
const basis_start = "From the first "

const order_warning = "Equal percentages may be in the wrong order.\n"

pub const waiting = "{heading}\n{waiting_line}\n"

// The screen for the latest display, once there are this many answers in all.
pub fn format(labels: [Text], latest: LatestDisplay, answer_count: Int, is_ranked: Bool) -> Text {
  LatestDisplay { shown, ranges, counted } = latest
  var rows = List<List<Text>>()
  for option in ranking.order(shown, ranges, is_ranked) {
    percent = shown.percents[option]
    bar = if percent < 5 { "" } else { " " + "#".repeat(percent / 5) }
    rows.push([labels[option], "{percent}%".pad_start(4) + bar])
  }

  needs_warning = is_ranked and ranking.is_too_close_to_call(shown, ranges)
  warning = if needs_warning { order_warning } else { "" }
  of_all = if counted == answer_count { "" } else { " of {answer_count.with_commas()}" }
  basis = "{basis_start}{counted.with_commas()}{of_all} answers, rounded in steps of {shown.step}%."
  "{heading}\n{unicode.format_table(rows, [])}{warning}{basis}\n"
}

// A screen could end with this line.
pub fn could_be_last(line: [u8]) -> Bool {
  line == waiting_line.bytes or line.starts_with(basis_start)
}

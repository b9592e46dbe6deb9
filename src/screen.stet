// Keeps a text file for the projector.
import io
import unicode
import ./audience { VoteRange }
import ./display { Display }
import ./ranking

const heading = "Poll results"

// The first line of a screen, with room for a byte-order mark and CR LF.
const max_heading_bytes = heading.size + 5

pub const waiting = "{heading}\nWaiting for enough answers.\n"

// The file might be the lecturer's answers.
pub data NotAScreen { name: Text }

// The screen for a display that counts this many answers.
pub fn format(
  labels: [Text],
  answers: Int,
  shown: Display,
  ranges: [VoteRange],
  is_ranked: Bool,
) -> Text {
  var rows = List<List<Text>>()
  for option in ranking.order(shown, ranges, is_ranked) {
    percent = shown.percents[option]
    bar = if percent < 5 { "" } else { " " + "#".repeat(percent / 5) }
    rows.push([labels[option], "{percent}%".pad_start(4) + bar])
  }

  basis = "From the first {answers.with_commas()} answers, rounded in steps of {shown.step}%."
  "{heading}\n{unicode.format_table(rows, [])}{basis}\n"
}

// Fails unless the file may be replaced. `input` is the file of answers, if there is one.
pub fn check(path: Path, input: Path?) {
  is_input = input is some(answers) and io.is_same_file(path, answers)
  if is_input or not is_replaceable(path) { fail NotAScreen { name: path.display() } }
}

// Replaces the whole file at once. A sync for each display would be slow, and a restart makes the
// screen again.
pub fn put(path: Path, text: Str) { io.save(path, text, durable: false) }

fn is_replaceable(path: Path) -> Bool {
  stat = io.stat(path) else return true
  if stat.kind != :file { return false }
  if stat.size == 0 { return true }

  var contents = io.reader(path)
  first = contents.read_line(max_heading_bytes) catch io.Error { reason: :too_large, .. } {
    return false
  }

  first is some(line) and line == heading.bytes
}

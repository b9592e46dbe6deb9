// Keeps a text file for the projector.
import io
import unicode
import ./ballot { Ballot }
import ./publisher { LatestDisplay }
import ./ranking

const heading = "Poll results"

// The first line of a screen, with room for a byte-order mark and CR LF.
const max_heading_bytes = heading.size + 5

// A screen's last line is the first of these, or starts with the second.
const waiting_line = "Waiting for enough answers."
const basis_start = "From the first "

const order_warning = "Equal percentages may be in the wrong order.\n"

pub const waiting = "{heading}\n{waiting_line}\n"

// The file might be the lecturer's answers.
pub data NotAScreen { name: Text }

// Something else has written to the screen's path during the poll.
pub data ScreenChanged { name: Text }

// The file, and what this run last put there.
pub type ScreenFile { pub readonly path: Path, pub readonly text: Text }

// The screen for the latest display, once there are this many answers in all.
pub fn format(labels: [Text], latest: LatestDisplay, answer_count: Int, is_ranked: Bool) -> Text {
  LatestDisplay { shown, ranges, counted } = latest
  var rows = List<List<Text>>()
  for option in ranking.order(shown, ranges, is_ranked) {
    percent = shown.percents[option]
    bar = if percent < 5 { "" } else { " " + "#".repeat(percent / 5) }
    rows.push([labels[option], "{percent}%".pad_start(4) + bar])
  }

  needs_warning = is_ranked and ranking.is_too_close_to_call(shown, ranges)
  warning = if needs_warning { order_warning } else { "" }
  of_all = if counted == answer_count { "" } else { " of {answer_count.with_commas()}" }
  basis = "{basis_start}{counted.with_commas()}{of_all} answers, rounded in steps of {shown.step}%."
  "{heading}\n{unicode.format_table(rows, [])}{warning}{basis}\n"
}

// Fails unless the file may be replaced. `input` is the file of answers, if there is one.
pub fn check(path: Path, input: Path?, ballot: Ballot) {
  is_input = input is some(answers) and io.is_same_file(path, answers)
  if is_input or not is_replaceable(path, ballot) { fail NotAScreen { name: path.display() } }
}

// Puts up the waiting text, in a file that has passed `check`.
pub fn start(path: Path) -> ScreenFile {
  put(path, waiting)
  ScreenFile { path, text: waiting }
}

// A write that comes between the look and the replacement is missed.
pub fn ScreenFile.show(edit self, take text: Text) {
  if not is_missing_or_holds(@path, @text) { fail ScreenChanged { name: @path.display() } }
  put(@path, text)
  @text = text
}

// Replaces the whole file at once. A sync for each answer would be slow, and a restart makes the
// screen again.
fn put(path: Path, text: Str) { io.save(path, text, durable: false) }

fn is_replaceable(path: Path, ballot: Ballot) -> Bool {
  stat = io.stat(path) else return true
  if stat.kind != :file { return false }

  var contents = io.reader(path)
  first = contents.read_line(max_heading_bytes) catch io.Error { reason: :too_large, .. } {
    return false
  }

  if not (first is some(title) and title == heading.bytes) { return false }

  var ends_like_screen = false
  while contents.read_line() is some(line) {
    // An export's last answer, or a note below it, can start like a screen's last line.
    if ballot.read_label(line) is :answer(_) { return false }
    ends_like_screen = line == waiting_line.bytes or line.starts_with(basis_start)
  }

  ends_like_screen
}

fn is_missing_or_holds(path: Path, text: Str) -> Bool {
  claim if succeeds and result {
    io.stat(path) returned none
      or io.read(path) failed io.Error { reason: :missing, .. }
      or any io.read(from, _) returned contents { identical(from, path) and contents == text.bytes }
  }

  stat = io.stat(path) else return true

  // Reading a pipe would wait for its writer.
  if stat.kind != :file or stat.size != text.size { return false }

  contents = io.read(path) catch io.Error { reason: :missing, .. } { return true }
  contents == text.bytes
}

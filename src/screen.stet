// Keeps the screen, which is a text file for the projector, and never replaces any other file.
import io
import ./ballot { Ballot }
import ./screen_text { heading, waiting }

// The first line of a screen, with room for a byte-order mark and CR LF.
const max_heading_bytes = heading.size + 5

// The file might be the lecturer's answers.
pub data NotAScreen { name: Text }

// Something else has written to the screen's path during the poll.
pub data ScreenChanged { name: Text }

// The file, and what this run last put there.
pub type ScreenFile { pub readonly path: Path, pub readonly text: Text }

// Fails unless the file may be replaced. `input` is the file of answers, if there is one.
pub fn check(path: Path, input: Path?, ballot: Ballot) {
  is_input = input is some(answers) and io.is_same_file(path, answers)
  if is_input or not is_replaceable(path, ballot) { fail NotAScreen { name: path.display() } }
}

// Puts up the waiting text, in a file that has passed `check`.
pub fn start(path: Path) -> ScreenFile {
  put(path, waiting)
  ScreenFile { path, text: waiting }
}

// A write that comes between the look and the replacement is missed.
pub fn ScreenFile.show(edit self, take text: Text) {
  if not is_missing_or_holds(@path, @text) { fail ScreenChanged { name: @path.display() } }
  put(@path, text)
  @text = text
}

// Replaces the whole file at once. A sync for each answer would be slow, and a restart makes the
// screen again.
fn put(path: Path, text: Str) { io.save(path, text, durable: false) }

// The file is missing, or it starts and ends like a screen and has no answer in it.
//
// This splits lines with `read_line`, and not `reading.next_line`. The first and last lines are
// compared exactly, so a CR has to go. Nor does it matter here whether a line was finished, since
// even an answer that wouldn't be counted yet has to be kept.
fn is_replaceable(path: Path, ballot: Ballot) -> Bool {
  stat = io.stat(path) else return true
  if stat.kind != :file { return false }

  // The path could name a huge file with no line break, and the limit refuses that without reading
  // it all. The other lines have none, since an option can be of any length.
  var contents = io.reader(path)
  first = contents.read_line(max_heading_bytes) catch io.Error { reason: :too_large, .. } {
    return false
  }

  if not (first is some(title) and title == heading.bytes) { return false }

  var ends_like_screen = false
  while contents.read_line() is some(line) {
    // An export's last answer, or a note below it, can start like a screen's last line.
    if ballot.read_label(line) is :answer(_) { return false }
    ends_like_screen = screen_text.could_be_last(line)
  }

  ends_like_screen
}

fn is_missing_or_holds(path: Path, text: Str) -> Bool {
  claim if succeeds and result {
    io.stat(path) returned none
      or io.read(path) failed io.Error { reason: :missing, .. }
      or any io.read(from, _) returned contents { identical(from, path) and contents == text.bytes }
  }

  stat = io.stat(path) else return true

  // Reading a pipe would wait for its writer.
  if stat.kind != :file or stat.size != text.size { return false }

  contents = io.read(path) catch io.Error { reason: :missing, .. } { return true }
  contents == text.bytes
}

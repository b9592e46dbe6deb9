// Reads a poll's options, and its answers.
import system
import unicode
import ./reading { Line }

// The options are declared and not collected from the answers, since listing an option would then
// show that somebody had chosen it.
pub type Ballot { pub readonly labels: List<Text> }
  claim @labels.size >= 2

pub table BadOptions | message: LogLine {
  too_few            | "--options needs at least two options, with commas between them"
  blank              | "--options has a blank option"
  repeated           | "--options has the same option twice"
  not_utf8           | "--options isn't UTF-8"
  line_break         | "--options has a line break inside an option"
  byte_order_mark    | "--options has a byte-order mark before an option"
}

// Why a line that isn't blank isn't an answer.
pub table Problem | message: LogLine {
  unknown         | "isn't one of the options"
  unfinished      | "has no line break and may be unfinished"
}

// This leaves out the line's text, which is somebody's answer.
pub data BadLine { line_number: Int, problem: Problem }

// What a line of input holds.
pub type Entry = answer(Size) | blank | bad(Problem)

// Reads an argument such as "yes, no". It refuses an option that a line of input couldn't name,
// since the publisher would count on that option to keep answers in doubt.
pub fn Ballot.parse(argument: Str) -> Ballot {
  list = system.raw_name_bytes(argument).into_text() else fail BadOptions.not_utf8
  var labels = List<Text>()
  for part in list.split(',') {
    label = unicode.trim(part)
    if label.is_empty() { fail BadOptions.blank }
    if label.has('\n') { fail BadOptions.line_break }

    // `reading.next_line` drops one from the first line of input.
    if label.starts_with("\u{feff}") { fail BadOptions.byte_order_mark }
    if labels.has(label) { fail BadOptions.repeated }
    labels.push(label)
  }

  if labels.size < 2 { fail BadOptions.too_few }
  Ballot { labels }
}

// Reads the text of a whole line.
pub fn Ballot.read_label(self, text: [u8]) -> Entry {
  label = unicode.trim(text.utf8() else return :bad(:unknown))
  if label.is_empty() { return :blank }
  :answer(@labels.find(label) else return :bad(:unknown))
}

// Where "no" could be the start of "not sure", a line with no break isn't an answer. That mustn't
// depend on which option it names, or leaving it out would give it away.
pub fn Ballot.read_entry(self, line: Line) -> Entry {
  entry = @read_label(line.bytes)
  if line.has_break or entry is :blank or not @has_prefix_option() { return entry }
  :bad(:unfinished)
}

fn Ballot.has_prefix_option(self) -> Bool {
  @labels.any(start => @labels.any(label => label != start and label.starts_with(start)))
}

// Returns the option that each line names, and skips blank lines.
pub fn Ballot.read_answers(self, lines: [Line]) -> List<Size> {
  var answers = List<Size>()
  for index, line in lines {
    match @read_entry(line) {
      :answer(answer) => answers.push(answer)
      :blank => {}
      :bad(problem) => fail BadLine { line_number: index + 1, problem }
    }
  }

  answers
}

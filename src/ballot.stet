// Reads a poll's options, and its answers.
import system
import unicode

// The options are declared and not collected from the answers, since listing an option would then
// show that somebody had chosen it.
pub type Ballot { pub readonly labels: List<Text> }
  claim @labels.size >= 2

pub table BadOptions | message: LogLine {
  too_few            | "--options needs at least two options, with commas between them"
  blank              | "--options has a blank option"
  repeated           | "--options has the same option twice"
  not_utf8           | "--options isn't UTF-8"
  line_break         | "--options has a line break inside an option"
  byte_order_mark    | "--options has a byte-order mark before an option"
}

// This leaves out the line's text, which is somebody's answer.
pub data UnknownAnswer { line_number: Int }

// What a line of input holds.
pub type Entry = answer(Size) | blank | unknown

// Reads an argument such as "yes, no". It refuses an option that a line of input couldn't name,
// since the publisher would count on that option to keep answers in doubt.
pub fn Ballot.parse(argument: Str) -> Ballot {
  list = system.raw_name_bytes(argument).into_text() else fail BadOptions.not_utf8
  var labels = List<Text>()
  for part in list.split(',') {
    label = unicode.trim(part)
    if label.is_empty() { fail BadOptions.blank }
    if label.has('\n') { fail BadOptions.line_break }

    // The reader drops one from the first line.
    if label.starts_with("\u{feff}") { fail BadOptions.byte_order_mark }
    if labels.has(label) { fail BadOptions.repeated }
    labels.push(label)
  }

  if labels.size < 2 { fail BadOptions.too_few }
  Ballot { labels }
}

pub fn Ballot.read_entry(self, line: [u8]) -> Entry {
  label = unicode.trim(line.utf8() else return :unknown)
  if label.is_empty() { return :blank }
  :answer(@labels.find(label) else return :unknown)
}

// Returns the option that each line names, and skips blank lines.
pub fn Ballot.read_answers(self, lines: [List<u8>]) -> List<Size> {
  var answers = List<Size>()
  for index, line in lines {
    match @read_entry(line) {
      :answer(answer) => answers.push(answer)
      :blank => {}
      :unknown => fail UnknownAnswer { line_number: index + 1 }
    }
  }

  answers
}

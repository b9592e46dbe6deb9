fn whole(bytes: [u8]) -> Line { Line { bytes, has_break: true } }

fn answers_in(lines: [Str]) -> List<Size> {
  Ballot.parse("yes,no,not sure").read_answers(lines.map(line => whole(line)))
}

test "options are split at commas and trimmed" {
  expect Ballot.parse(" sí , no,not sure").labels == ["sí", "no", "not sure"]
}

test "a poll needs two different options" {
  expect Ballot.parse("yes") fails BadOptions.too_few
  expect Ballot.parse(each("", "yes,", "yes, ,no")) fails BadOptions.blank
  expect Ballot.parse("yes,no, yes") fails BadOptions.repeated
}

test "an option has to fit on a line of UTF-8" {
  expect Ballot.parse("yes,no,not\nsure") fails BadOptions.line_break
  expect Ballot.parse("\u{feff}yes,no") fails BadOptions.byte_order_mark
  expect Ballot.parse(system.decode_file_name(['a', ',', 0xff])) fails BadOptions.not_utf8
  expect Ballot.parse("yes,\r\nnot\tsure\n").labels == ["yes", "not\tsure"]
}

test "a line that names an option is an answer, and a blank one is skipped" {
  expect answers_in(["no", "", " not sure\t", "  ", "yes"]) == [1, 2, 0]
  expect answers_in([]) == []
}

test "a line that's neither an option nor blank is refused, with its number" {
  expect answers_in(["yes", "", each("maybe", "Yes", "yes,no")]) fails BadLine {
    line_number: 3,
    problem: :unknown,
  }

  expect Ballot.parse("a,b").read_answers([whole([0xff])]) fails BadLine {
    line_number: 1,
    problem: :unknown,
  }
}

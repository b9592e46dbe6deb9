// Runs a poll while its answers arrive.
import io
import unix { Stderr }
import ./ballot { Ballot }
import ./publisher {
  LatestDisplay, Policy, Publisher, Update, publish, same_as_publish, sequence_of,
}
import ./reading { Line }
import ./report
import ./schedule
import ./screen { ScreenFile }
import ./screen_text

// Giving up outranks a skipped line.
pub type Outcome = complete | skipped_lines | gave_up

// The answers among the lines that have been read so far.
spec fn accepted(ballot: Ballot) -> [Size] {
  reading.next_line.calls.filter_map(call => {
    line = try try call.result
    if ballot.read_entry(line) is :answer(answer) { some(answer) } else { none }
  })
}

spec fn lines_for(labels: [Text], updates: [Update], is_ranked: Bool) -> [u8] {
  update = updates.last() else return []
  lines_for(labels, updates[..updates.size - 1], is_ranked)
    + report.line(labels, updates.size, update, is_ranked).bytes
}

// The text is the latest display, with the number of answers, or the waiting text if there's none.
spec fn is_screen_for(text: Str, labels: [Text], updates: [Update], is_ranked: Bool) -> Bool {
  counted = schedule.counted(sequence_of(updates))
  if counted == 0 { return text == screen_text.waiting }
  :shown(shown, ranges, _) = updates[counted - 1] else return false
  latest = LatestDisplay { shown, ranges, counted }
  text == screen_text.format(labels, latest, updates.size, is_ranked)
}

spec fn is_screen_current(
  screen_path: Path?,
  labels: [Text],
  updates: [Update],
  is_ranked: Bool,
) -> Bool {
  if screen_path is some(path) {
    last screen.put(path, text) returned _ and is_screen_for(text, labels, updates, is_ranked)
  } else {
    true
  }
}

// Announces each answer's update before it reads the next line, until the input ends.
pub fn follow(
  take input: io.Reader,
  ballot: Ballot,
  policy: Policy,
  is_ranked: Bool,
  screen_path: Path?,
) -> Outcome {
  // Whenever it waits for input, it has printed the table's updates and put up the latest display.
  claim before reading.next_line(_) {
    updates = publish(accepted(ballot), ballot.labels.size, policy)
    io.printed() == lines_for(ballot.labels, updates, is_ranked)
      and is_screen_current(screen_path, ballot.labels, updates, is_ranked)
  }

  // Nothing else is ever printed, and a display is up before its line is.
  claim never uses Stdout except [io.write_stdout]
  claim never uses Console except [io.write_stdout]
  claim before io.write_stdout(text) {
    updates = publish(accepted(ballot), ballot.labels.size, policy)
    is_screen_current(screen_path, ballot.labels, updates, is_ranked)
      and (text == report.ending(updates).bytes
        or (updates.last() is some(update)
          and text == report.line(ballot.labels, updates.size, update, is_ranked).bytes))
  }

  // Nothing else is ever put on the screen.
  claim before screen.put(path, text) {
    updates = publish(accepted(ballot), ballot.labels.size, policy)
    identical(screen_path, some(path)) and is_screen_for(text, ballot.labels, updates, is_ranked)
  }

  // Before each replacement but the first, it has found the file missing or as it left it.
  claim before screen.put(path, _) {
    screen.put never called
      or (last screen.put(path, latest) returned _
        and last screen.is_missing_or_holds(path, expected) returned true
        and expected == latest)
  }

  // That look comes after its last wait for input.
  claim before screen.put(_, _) {
    after reading.next_line returned _ { screen.is_missing_or_holds called }
  }

  // It reads to the end, and then prints the summary.
  claim if succeeds {
    updates = publish(accepted(ballot), ballot.labels.size, policy)
    last reading.next_line returned none
      and io.printed()
        == lines_for(ballot.labels, updates, is_ranked) + report.ending(updates).bytes
      and (result == :gave_up) == updates.has(:withheld(:too_many_counts))
  }

  var screen_file = if screen_path is some(path) { some(screen.start(path)) } else { none }
  var publisher = Publisher(ballot.labels.size, policy), intake = Intake {}
  while reading.next_line(edit input) is some(line) {
    invariant publisher.option_count == ballot.labels.size and publisher.policy == policy
    invariant publisher.answers == accepted(ballot)
    invariant publisher.updates == publish(publisher.answers, ballot.labels.size, policy)
    invariant publisher.has_given_up == publisher.updates.has(:withheld(:too_many_counts))
    invariant io.printed() == lines_for(ballot.labels, publisher.updates, is_ranked)
    invariant is_screen_current(screen_path, ballot.labels, publisher.updates, is_ranked)
    invariant identical(screen_file?.path, screen_path)
    invariant if screen_file is some(file) {
      last screen.put(file.path, text) returned _ and text == file.text
    }

    answer = intake.answer_in(line, ballot) else continue
    count_answer(edit publisher, answer)
    announce(publisher, ballot.labels, is_ranked, edit screen_file)
  }

  io.write_stdout(report.ending(publisher.updates))
  if publisher.has_given_up { return :gave_up }
  if intake.has_skipped { :skipped_lines } else { :complete }
}

// What has been seen of the input so far.
type Intake { line_number: Int = 0, has_skipped: Bool = false }

// Takes the next line, and warns if it's neither an answer nor blank.
fn Intake.answer_in(edit self, line: Line, ballot: Ballot) -> Size? {
  claim if succeeds {
    if ballot.read_entry(line) is :answer(answer) { result == some(answer) } else { result is none }
  }

  @line_number += 1
  match ballot.read_entry(line) {
    :answer(answer) => answer
    :blank => none
    :bad(problem) => {
      @has_skipped = true
      warn("line {@line_number} {problem.message}, so it was skipped")
      none
    }
  }
}

// Gives the publisher an answer, and warns if that's the one at which it gives up.
fn count_answer(edit publisher: Publisher, answer: Size) {
  claim publisher.updates == publish(publisher.answers, publisher.option_count, publisher.policy)
  claim publisher.answers == old publisher.answers + [answer]
  claim publisher.option_count == old publisher.option_count
  claim publisher.policy == old publisher.policy
  claim publisher.updates[..publisher.updates.size - 1] == old publisher.updates
  claim if publisher.latest is none { schedule.counted(sequence_of(old publisher.updates)) == 0 }

  had_given_up = publisher.has_given_up
  publisher.add(answer)
  proof same_as_publish(
    publisher.updates, publisher.answers, publisher.option_count, publisher.policy,
  )
  if publisher.has_given_up and not had_given_up { warn(report.gave_up) }
}

// Puts up the latest display, if there has been one, and then prints the newest answer's line.
fn announce(publisher: Publisher, labels: [Text], is_ranked: Bool, edit screen_file: ScreenFile?) {
  require publisher.updates.size > 0

  answer_count = publisher.updates.size
  if edit screen_file is some(file) and publisher.latest is some(latest) {
    text = screen_text.format(labels, latest, answer_count, is_ranked)
    prove is_screen_for(text, labels, publisher.updates, is_ranked)
    file.show(text)
  }

  io.write_stdout(report.line(labels, answer_count, publisher.updates[answer_count - 1], is_ranked))
}

// Unlike the log, this fails if it can't be written.
fn warn(message: Str) {
  if Stderr.write("poll-protect: {message}\n") is :failed(reason) {
    fail io.Error { path: "standard error", reason }
  }
}

// Runs a poll while its answers arrive.
import io
import unix { Stderr }
import ./ballot { Ballot }
import ./publisher { Policy, Publisher, Update }
import ./report
import ./screen

// Giving up outranks a skipped line.
pub type Outcome = complete | skipped_lines | gave_up

// Announces each answer's update before it reads the next line, until the input ends.
pub fn follow(take input: io.Reader, poll: Ballot, policy: Policy, screen_path: Path?) -> Outcome {
  if screen_path is some(path) { screen.put(path, screen.waiting) }

  var publisher = Publisher(poll.labels.size, policy), line_number = 0, has_skipped = false
  while input.read_line() is some(line) {
    line_number += 1
    match poll.read_entry(line) {
      :answer(answer) => {
        had_given_up = publisher.has_given_up
        publisher.add(answer)
        if publisher.has_given_up and not had_given_up { warn(report.gave_up) }
        announce(poll.labels, publisher.updates, screen_path)
      }
      :blank => {}
      :unknown => {
        has_skipped = true
        warn("line {line_number} isn't one of the options, so it was skipped")
      }
    }
  }

  io.write_stdout(report.ending(publisher.updates))
  if publisher.has_given_up { :gave_up } else if has_skipped { :skipped_lines } else { :complete }
}

// Announces the last of the updates.
fn announce(labels: [Text], updates: [Update], screen_path: Path?) {
  require updates.size > 0

  update = updates[updates.size - 1]
  if screen_path is some(path) and update is :shown(shown, _, _) {
    screen.put(path, screen.format(labels, updates.size, shown))
  }

  io.write_stdout(report.line(labels, updates.size, update))
}

// Unlike the log, this fails if it can't be written.
fn warn(message: Str) {
  if Stderr.write("poll-protect: {message}\n") is :failed(reason) {
    fail io.Error { path: "standard error", reason }
  }
}

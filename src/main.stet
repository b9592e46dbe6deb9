// poll-protect --options LIST [--live [--ranked] [--screen PATH]] [FILE]
//
// Reads a poll's answers, and prints the sequence of displays that keeps each of them in doubt.
import cli
import io
import system
import ./ballot { BadLine, BadOptions, Ballot }
import ./display { Step }
import ./live
import ./publisher { Policy }
import ./reading { Line }
import ./report
import ./screen { NotAScreen, ScreenChanged }

// Chooses how coarsely and how often to show a poll's percentages, so that the displays never
// make an answer certain, even to another voter who knows their own. Voters who pool their answers
// can learn more. Restart a poll only with the same limits and the same options, in the same
// order, or the two runs together can reveal an answer. You may raise --max-counts.
data Arguments {
  file: cli.FileOrDash?,  // the answers, one on each line, in order (default: standard input)
  options: Text,          // all that a voter can choose, with commas between, as in yes,no
  finest: Step = 1,       // the smallest step to round to, in percentage points
  coarsest: Step = 50,    // the largest step to round to
  batch: Positive = 1,    // wait for at least N new answers before each display
  // give up beyond N possible counts, to save memory
  max_counts: Positive = publisher.default_max_counts,
  live: Bool,         // print each answer's line at once, and skip a line that isn't an option
  ranked: Bool,       // with --live, list the most popular first, as far as the display shows
  screen: cli.File?,  // with --live, keep the latest display in this file, for the projector
}
  where finest <= coarsest, "--finest is above --coarsest",
    live or not ranked, "--ranked needs --live",
    live or screen is none, "--screen needs --live"

type Positive = Int where it >= 1

Arguments is cli.Cli {
  file as "FILE", options as "--options LIST", screen as "--screen PATH"
}

fn Arguments.policy(self) -> Policy {
  Policy { finest: @finest, coarsest: @coarsest, min_batch: @batch, max_counts: @max_counts }
}

// The report was printed, but its last updates were withheld without being checked.
type GaveUp {}

fn read_lines(file: cli.FileOrDash?) -> List<Line> {
  var input = io.reader_or_stdin(file?.path()), lines = List<Line>()
  while reading.next_line(edit input) is some(line) { lines.push(line) }
  lines
}

fn run(arguments: Arguments) {
  // The options and the answers are the lecturer's, as they were given.
  claim before Ballot.parse(options) { options == arguments.options }
  claim before Ballot.read_answers(ballot, lines) {
    Ballot.parse returned ballot and read_lines(arguments.file) returned lines
  }

  // The answers are published under the lecturer's limits.
  claim before publisher.publish(answers, option_count, policy) {
    Ballot.read_answers returned answers
      and (any Ballot.parse returned ballot { option_count == ballot.labels.size })
      and policy.finest == arguments.finest
      and policy.coarsest == arguments.coarsest
      and policy.min_batch == arguments.batch
      and policy.max_counts == arguments.max_counts
  }

  // What's printed is made from the options and those updates alone, so it tells no more than they
  // do. Nor does the exit code.
  claim if succeeds or fails GaveUp(_) {
    any Ballot.parse returned ballot {
      any publisher.publish returned updates {
        io.printed() == report.format(ballot.labels, updates)
          and succeeds != updates.has(:withheld(:too_many_counts))
      }
    }
  }

  // A mistake in the options or the answers prints nothing.
  claim if fails BadOptions(_) or fails BadLine(_) { io.printed() == [] }

  claim never uses Log

  ballot = Ballot.parse(arguments.options)
  answers = ballot.read_answers(read_lines(arguments.file))
  updates = publisher.publish(answers, ballot.labels.size, arguments.policy())
  io.with_stdout(add => add(report.format(ballot.labels, updates)))
  if updates.has(:withheld(:too_many_counts)) { fail GaveUp {} }
}

// A folder would only fail at its first read, when the screen has been cleared.
fn open_input(file: Path?) -> io.Reader {
  if file is some(path) and io.stat(path)?.kind == :folder { fail io.error(path, :is_folder) }
  io.reader_or_stdin(file)
}

// Returns the exit code.
fn run_live(arguments: Arguments) -> u8 {
  // The poll has the lecturer's options and limits.
  claim before Ballot.parse(options) { options == arguments.options }
  claim before live.follow(_, ballot, policy, is_ranked, _) {
    Ballot.parse returned ballot
      and is_ranked == arguments.ranked
      and policy.finest == arguments.finest
      and policy.coarsest == arguments.coarsest
      and policy.min_batch == arguments.batch
      and policy.max_counts == arguments.max_counts
  }

  // No file is written before the input is open, and that file has been checked.
  claim before screen.put(path, _) { open_input returned _ and screen.check(path) returned _ }
  claim never uses files except [files.read, screen.put]

  ballot = Ballot.parse(arguments.options)
  input = open_input(arguments.file?.path())
  screen_path = arguments.screen?.path()
  if screen_path is some(path) { screen.check(path, arguments.file?.path(), ballot) }
  match live.follow(input, ballot, arguments.policy(), arguments.ranked, screen_path) {
    :complete => 0
    :skipped_lines => 1
    :gave_up => 3
  }
}

fn main() -> u8 {
  arguments = cli.read<Arguments>("poll-protect") catch e { return cli.report(e) }
  {
    if arguments.live { return run_live(arguments) }
    run(arguments)
  } catch e {
    return match e {
      BadOptions(problem) => cli.report(cli.invalid("poll-protect", problem.message))
      BadLine(bad) => io.report(1, "poll-protect: line {bad.line_number} {bad.problem.message}")
      GaveUp(_) => io.report(3, "poll-protect: {system.unquoted_line(report.gave_up)}")
      NotAScreen(file) =>
        io.report(2, "poll-protect: {file.name} isn't a screen, so it was left alone")
      ScreenChanged(file) =>
        io.report(2, "poll-protect: {file.name} has changed, so it was left alone")
      io.Error(reason) => io.report(2, "poll-protect: {reason}")
    }
  }

  0
}

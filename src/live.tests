// These tests run the real main with --live, on a simulated machine.
import tasks
import server/scenarios { CommandResult, HostProcess, run_command, start_command }
import ./main

const gave_up = "poll-protect: gave up checking. Raise --max-counts, and change nothing else\n"

fn with_tool(scene: fn()) { scenarios.run(main.main, autostart: false, scene) }

fn skipped(line_numbers: [Int]) -> Text {
  line_numbers
    .map(number => "poll-protect: line {number} isn't one of the options, so it was skipped\n")
    .join("")
}

// Gives the program more input, and lets it do all that it can with that.
fn send(process: HostProcess, input: [u8]) {
  process.type_bytes(input)
  _ = tasks.sleep(10ms)
}

test "a line that isn't an option is skipped, and gets no number" with scenarios {
  expected = """
    1: withheld: even a step of 50 could reveal answer 1
    2: withheld: even a step of 50 could reveal answer 2
    3: withheld: even a step of 50 could reveal answer 3
    4: withheld: even a step of 50 could reveal answer 4
    5: withheld: even a step of 50 could reveal answer 5
    6: withheld: even a step of 50 could reveal answer 6
    7: step 50, yes 50% (2-5), no 0% (0-2), not sure 50% (2-5); coarsened: a step of 25 could reveal answer 7
    8: withheld: even a step of 50 could reveal answer 8
    9: withheld: even a step of 50 could reveal answer 9
    10: withheld: even a step of 50 could reveal answer 10
    11: step 25, yes 50% (4-7), no 25% (2-4), not sure 25% (2-4); coarsened: a step of 20 could reveal answer 11

    2 displays for 11 answers. The last one counts 11 of them.

    """
  lines = "yes,not sure,,yse,  no  ,yes,yes,Yes,not sure,yes,not,no,yes,yes,not sure"
  with_tool(() => {
    expect run_command("--options 'yes,no,not sure' --live", input: lines.replace(",", "\r\n"))
      == CommandResult { exit_code: 1, stdout: expected, stderr: skipped([4, 8, 11]) }
  })
}

test "giving up is said once, and outranks a skipped line" with scenarios {
  expected = """
    1: withheld: even a step of 50 could reveal answer 1
    2: withheld: even a step of 50 could reveal answer 2
    3: withheld: even a step of 50 could reveal answer 3
    4: withheld: even a step of 50 could reveal answer 4
    5: withheld: even a step of 50 could reveal answer 5
    6: withheld: even a step of 50 could reveal answer 6
    7: step 50, a 50% (1-5), b 50% (1-5), c 0% (0-2), d 0% (0-2); coarsened: a step of 25 could reveal answer 7
    8: withheld: even a step of 50 could reveal answer 8
    9: withheld: even a step of 50 could reveal answer 9
    10: withheld: even a step of 50 could reveal answer 10
    11: withheld: even a step of 50 could reveal answer 11
    12: withheld: there are too many possible counts to check
    13: withheld: there are too many possible counts to check
    14: withheld: there are too many possible counts to check

    1 display for 14 answers. The last one counts 7 of them.

    """
  input = "a b a c e a d b a a c b a b d ".replace(" ", "\n")
  with_tool(() => {
    expect run_command("--options a,b,c,d --live --max-counts 600", input: input)
      == CommandResult { exit_code: 3, stdout: expected, stderr: skipped([5]) + gave_up }
  })
}

test "with no answers, that's all that it prints" with scenarios {
  nothing = "There are no answers yet.\n"
  with_tool(() => {
    expect run_command("--options yes,no --live") == CommandResult { stdout: nothing }
    expect run_command("--options yes,no --live", input: each(concat(["\nmaybe\n\n"]), [
      '\n', 'n', 'o', 0xff, '\n',
    ])) == CommandResult { exit_code: 1, stdout: nothing, stderr: skipped([2]) }
  })
}

test "each line is dealt with once it's whole, without waiting for more" with scenarios {
  first = "1: withheld: even a step of 50 could reveal answer 1\n"
  second = "2: withheld: there are too many possible counts to check\n"
  with_tool(() => {
    process = start_command("--options 'y,no,not sure' --live --max-counts 9")
    send(process, "y\nno")
    expect process.stdout() == first and process.stderr() == ""
    send(process, "pe\nno")
    expect process.stdout() == first and process.stderr() == skipped([2])
    send(process, "t sure\n")
    expect process.stdout() == first + second and process.stderr() == skipped([2]) + gave_up
    expect process.exit_code() is none

    process.close_input()
    expect process.wait_for_exit(1s) == 3
    expect process.stdout() == first + second + "\nNothing can be shown yet for 2 answers.\n"
  })
}

test "output that can't be written stops it, while the input is still open" with scenarios {
  with_tool(() => {
    process = start_command("--options yes,no --live")
    process.close_output()
    send(process, "yes\n")
    expect process.exit_code() == 2
  })
}

test "an option's control characters are replaced, as in the table" with scenarios {
  with_tool(() => {
    expect run_command("--options 'a\tb,c' --live", input: "a\tb\n".repeat(9)).stdout
      .contains("\n9: step 50, a\u{fffd}b 100% (7-9), c 0% (0-2); coarsened")
  })
}

const labels: List<Text> = ["no", "not sure", "sí"]

// Rewrites a row of the table, whose cells are at least two spaces apart, as a live line.
fn as_live_line(row: Str) -> Text {
  cells = row.split_text("  ").map(cell => cell.trim()).filter(cell => not cell.is_empty())
  if cells.size == 2 { return "{cells[0]}: {cells[1]}\n" }
  shares = List.filled_by(labels.size, option => "{labels[option]} {cells[2 + option]}").join(", ")
  "{cells[0]}: step {cells[1]}, {shares}; {cells[cells.size - 1]}\n"
}

// The options have the first places, and the rest are blank or mistakes.
const spellings: List<List<u8>> = [
  concat(["no\n"]),
  concat([" not sure\r\n"]),
  concat(["sí\n"]),
  concat(["\r\n"]),
  concat(["not\n"]),
  ['s', 0xc3, '\n'],
]

// A line comes a few times over, and is sent in pieces of this many bytes.
data Burst { line: Line, times: Times, piece: Piece }
type Line = Size where it <= 5
type Times = Size where 1 <= it <= 4
type Piece = Size where 1 <= it <= 12

const limits: List<Text> = ["", "--finest 10 --coarsest 25 --batch 3", "--max-counts 120"]

test "the lines are the table's for the accepted answers, however the input is split" (
  bursts: [Burst; 14],
  limit: u8,
) with scenarios {
  set_time_limit(120s)
  arguments = "--options '{labels.join(",")}' {limits[Int(limit) % limits.size]}"
  sent = bursts.flat_map(burst => List.filled(burst.times, burst.line))
  accepted = sent.filter(line => line < labels.size).map(line => "{labels[line]}\n")
  mistakes = List.filled_by(sent.size, at => at + 1).filter(number => sent[number - 1] > 3)
  with_tool(() => {
    table_run = run_command(arguments, input: accepted.join(""))
    rows = table_run.stdout.lines()
    expected = if accepted.is_empty() {
      table_run.stdout
    } else {
      rows[1..accepted.size + 1].map(as_live_line).join("") + "\n{rows[rows.size - 1]}\n"
    }

    process = start_command("{arguments} --live")
    for byte in "\u{feff}".bytes { send(process, [byte]) }
    for burst in bursts {
      bytes = List.filled(burst.times, spellings[burst.line]).flat_map(line => line)
      for piece in bytes.chunks(burst.piece) { send(process, piece) }
    }

    process.close_input()
    expect process.wait_for_exit(1s) == max(table_run.exit_code, min(mistakes.size, 1))
    expect process.stdout() == expected
    expect process.stderr().replace(gave_up, "") == skipped(mistakes)
    expect process.stderr().count(gave_up) == table_run.stderr.count(gave_up)
  })
}

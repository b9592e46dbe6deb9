// These tests run the real main with --live, on a simulated machine.
import server/scenarios {
  CommandResult, main_host, read_file, run_command, start_command, write_file,
}
import ./helpers { Between, limits, remove_file, send, with_tool }
import ./wording {
  coarsened, gave_up, screen_after, skipped, small_batch, too_many_counts, unsafe, waiting,
}

test "a line that isn't an option is skipped, and gets no number" with scenarios {
  first_ten = unsafe(1, 6, 50)
    + coarsened(7, "step 50, yes 50% (2-5), no 0% (0-2), not sure 50% (2-5)", 25)
    + unsafe(8, 10, 50)
  finished = first_ten
    + coarsened(11, "step 25, yes 50% (4-7), no 25% (2-4), not sure 25% (2-4)", 20)
    + "\n2 displays for 11 answers. The last one counts 11 of them.\n"
  lines = "yes,not sure,,yse,  no  ,yes,yes,Yes,not sure,yes,not,no,yes,yes,not sure"
  input = lines.replace(",", "\r\n")
  with_tool(() => {
    expect run_command("--options 'yes,no,not sure' --live", input: input + "\r\n")
      == CommandResult { exit_code: 1, stdout: finished, stderr: skipped([4, 8, 11]) }
    expect run_command("--options 'yes,no,not sure' --live", input: input) == CommandResult {
      exit_code: 1,
      stdout: first_ten + "\n1 display for 10 answers. The last one counts 7 of them.\n",
      stderr: skipped([4, 8, 11])
        + "poll-protect: line 15 has no line break and may be unfinished, so it was skipped\n",
    }
  })
}

test "giving up is said once, and outranks a skipped line" with scenarios {
  expected = unsafe(1, 6, 50)
    + coarsened(7, "step 50, a 50% (1-5), b 50% (1-5), c 0% (0-2), d 0% (0-2)", 25)
    + unsafe(8, 11, 50)
    + too_many_counts(12, 14)
    + "\n1 display for 14 answers. The last one counts 7 of them.\n"
  input = "a b a c e a d b a a c b a b d ".replace(" ", "\n")
  with_tool(() => {
    expect run_command("--options a,b,c,d --live --max-counts 600", input: input)
      == CommandResult { exit_code: 3, stdout: expected, stderr: skipped([5]) + gave_up }
  })
}

test "with no answers, that's all that it prints" with scenarios {
  nothing = "There are no answers yet.\n"
  with_tool(() => {
    expect run_command("--options yes,no --live") == CommandResult { stdout: nothing }
    expect run_command("--options yes,no --live", input: each(concat(["\nmaybe\n\n"]), [
      '\n', 'n', 'o', 0xff, '\n',
    ])) == CommandResult { exit_code: 1, stdout: nothing, stderr: skipped([2]) }
  })
}

test "each line is dealt with once it's whole, without waiting for more" with scenarios {
  first = unsafe(1, 1, 50)
  second = too_many_counts(2, 2)
  with_tool(() => {
    process = start_command("--options 'y,no,not sure' --live --max-counts 9")
    send(process, "y\nno")
    expect process.stdout() == first and process.stderr() == ""
    send(process, "pe\nno")
    expect process.stdout() == first and process.stderr() == skipped([2])
    send(process, "t sure\n")
    expect process.stdout() == first + second and process.stderr() == skipped([2]) + gave_up
    expect process.exit_code() is none

    process.close_input()
    expect process.wait_for_exit(1s) == 3
    expect process.stdout() == first + second + "\nNothing can be shown yet for 2 answers.\n"
  })
}

test "output that can't be written stops it, while the input is still open" with scenarios {
  with_tool(() => {
    process = start_command("--options yes,no --live")
    process.close_output()
    send(process, "yes\n")
    expect process.exit_code() == 2
  })
}

test "an option's control characters are replaced, as in the table" with scenarios {
  with_tool(() => {
    expect run_command("--options 'a\tb,c' --live", input: "a\tb\n".repeat(9)).stdout
      .contains("\n9: step 50, a\u{fffd}b 100% (7-9), c 0% (0-2); coarsened")
  })
}

const labels: List<Text> = ["no", "not sure", "sí"]

// Rewrites a row of the table, whose cells are at least two spaces apart, as a live line.
fn as_live_line(row: Str) -> Text {
  cells = row.split_text("  ").map(cell => cell.trim()).filter(cell => not cell.is_empty())
  if cells.size == 2 { return "{cells[0]}: {cells[1]}\n" }
  shares = List.filled_by(labels.size, option => "{labels[option]} {cells[2 + option]}").join(", ")
  "{cells[0]}: step {cells[1]}, {shares}; {cells[cells.size - 1]}\n"
}

// The options have the first places, and the rest are blank or mistakes.
const spellings: List<List<u8>> = [
  concat(["no\n"]),
  concat([" not sure\r\n"]),
  concat(["sí\n"]),
  concat(["\r\n"]),
  concat(["not\n"]),
  ['s', 0xc3, '\n'],
]

// One of the spellings comes a few times over, and is sent in pieces of this many bytes.
data Burst { line: Between<0, 5>, times: Between<1, 4>, piece: Between<1, 12> }

test "the lines and the screen follow the table for the accepted answers, however they're split" (
  bursts: [Burst; 14],
  limit: u8,
) with scenarios {
  set_time_limit(120s)
  arguments = "--options '{labels.join(",")}' {limits[Int(limit) % limits.size]}"
  sent = bursts.flat_map(burst => List.filled(burst.times, burst.line))
  accepted = sent.filter(line => line < labels.size).map(line => "{labels[line]}\n")
  mistakes = List.filled_by(sent.size, at => at + 1).filter(number => sent[number - 1] > 3)
  with_tool(() => {
    table_run = run_command(arguments, input: accepted.join(""))
    rows = table_run.stdout.lines()
    expected = if accepted.is_empty() {
      table_run.stdout
    } else {
      rows[1..accepted.size + 1].map(as_live_line).join("") + "\n{rows[rows.size - 1]}\n"
    }

    process = start_command("{arguments} --live --screen screen.txt")
    for byte in "\u{feff}".bytes { send(process, [byte]) }
    for burst in bursts {
      bytes = List.filled(burst.times, spellings[burst.line]).flat_map(line => line)
      for piece in bytes.chunks(burst.piece) {
        send(process, piece)
        expect read_file("screen.txt") == screen_after(process.stdout(), is_ranked: false)
      }
    }

    process.close_input()
    expect process.wait_for_exit(1s) == max(table_run.exit_code, min(mistakes.size, 1))
    expect process.stdout() == expected
    expect process.stderr().replace(gave_up, "") == skipped(mistakes)
    expect process.stderr().count(gave_up) == table_run.stderr.count(gave_up)
  })
}

const class = "yes\nno\nyes\nyes\nno\nyes\nno\nno\nyes\nyes\nno\nyes\nyes\nyes\nno\n"

const after_class = """
  Poll results
  yes   75% ###############
  no    25% #####
  From the first 14 of 15 answers, rounded in steps of 25%.

  """

fn even_screen(answers: Str, step: Int) -> Text {
  "Poll results\nyes   50% ##########\nno    50% ##########\n"
    + "From the first {answers} answers, rounded in steps of {step}%.\n"
}

const class_lines = """
  1: withheld: even a step of 50 could reveal answer 1
  2: withheld: even a step of 50 could reveal answer 2
  3: withheld: even a step of 50 could reveal answer 3
  4: withheld: even a step of 50 could reveal answer 4
  5: withheld: even a step of 50 could reveal answer 5
  6: withheld: even a step of 50 could reveal answer 6
  7: withheld: even a step of 50 could reveal answer 7
  8: withheld: even a step of 50 could reveal answer 8
  9: step 50, yes 50% (3-6), no 50% (3-6); coarsened: a step of 25 could reveal answer 9
  10: step 50, yes 50% (3-7), no 50% (3-7); coarsened: a step of 25 could reveal answer 10
  11: step 50, yes 50% (3-8), no 50% (3-8); coarsened: a step of 25 could reveal answer 11
  12: withheld: even a step of 50 could reveal answer 12
  13: withheld: even a step of 50 could reveal answer 13
  14: step 25, yes 75% (9-11), no 25% (3-5); coarsened: a step of 20 could reveal answer 14
  15: withheld: a step of 25 could reveal answer 15, and coarser is too vague

  4 displays for 15 answers. The last one counts 14 of them.

  """

test "a lecture leaves its last display on the screen" with scenarios {
  with_tool(() => {
    expect run_command("--options yes,no --live --screen screen.txt", input: class)
      == CommandResult { stdout: class_lines }
    expect read_file("screen.txt") == after_class
  })
}

test "a file of answers is read under the lecturer's limits, over an old screen" with scenarios {
  expected = small_batch(1, 5)
    + unsafe(6, 8, 50)
    + coarsened(9, "step 50, yes 50% (3-6), no 50% (3-6)", 25)
    + small_batch(10, 14)
    + "15: step 25, yes 50% (6-9), no 50% (6-9); safe at the finest step\n"
    + small_batch(16, 20)
    + coarsened(21, "step 50, yes 50% (6-15), no 50% (6-15)", 25)
    + small_batch(22, 22)
    + "\n3 displays for 22 answers. The last one counts 21 of them.\n"
  answers = "yes no yes yes no yes no no yes yes maybe maybe "
    + "no yes yes yes no yes no yes yes yes no yes "
  with_tool(() => {
    write_file("answers.txt", answers.replace(" ", "\n"))
    write_file("screen.txt", even_screen("9", 50).replace("yes ", "red ").replace("no  ", "blue"))
    expect run_command(
      "--options yes,no --live --finest 25 --batch 6 --screen screen.txt answers.txt"
    ) == CommandResult { exit_code: 1, stdout: expected, stderr: skipped([11, 12]) }
    expect read_file("screen.txt") == even_screen("21 of 22", 50)
  })
}

test "the screen waits from the start, and only answers from the first display on touch it"
    with scenarios {
  with_tool(() => {
    process = start_command("--options a,b,c,d --live --screen screen.txt --max-counts 600")
    send(process, "")
    expect read_file("screen.txt") == waiting

    for at, answer in "a b a c a d b a a c b a b d".words().list() {
      remove_file("screen.txt")
      send(process, "maybe\n\n")
      expect read_file("screen.txt") is none
      send(process, "{answer}\n")
      expect (read_file("screen.txt") is none) == (at + 1 < 7)
    }

    expect read_file("screen.txt") is some(screen)
      and screen.ends_with("\nFrom the first 7 of 14 answers, rounded in steps of 50%.\n")
    remove_file("screen.txt")
    expect process.stderr().contains(gave_up)
    process.close_input()
    expect process.wait_for_exit(1s) == 3 and read_file("screen.txt") is none
  })
}

test "a display that can't be saved stops it, before that line is printed" with scenarios {
  with_tool(() => {
    process = start_command("--options yes,no --live --screen screen.txt")
    send(process, "yes\n".repeat(8))
    main_host().edit_disk(disk => { disk.free_bytes = 0 })
    send(process, "yes\n")
    expect process.exit_code() == 2 and process.stdout().lines().size == 8
    expect read_file("screen.txt") == waiting
  })
}

test "so does a withheld answer whose screen can't be saved" with scenarios {
  with_tool(() => {
    process = start_command("--options yes,no --live --screen screen.txt")
    send(process, class)
    main_host().edit_disk(disk => { disk.free_bytes = 0 })
    expect run_command("--options yes,no --live", input: class + "no\n").stdout
      .contains("\n16: withheld")
    send(process, "no\n")
    expect process.exit_code() == 2 and process.stdout().lines().size == 15
    expect read_file("screen.txt") == after_class
  })
}

test "a kill or a failing disk leaves one whole screen" with scenarios {
  (before, input) = each((after_class, ""), (waiting, "yes\n".repeat(9)))
  with_tool(() => {
    write_file("screen.txt", before)
    scenarios.check_all_or_nothing(
      "--options yes,no --live --screen screen.txt",
      input: input,
      except: [:power_loss],  // The screen isn't synced.
      second_run_lasts: false,
    )
  })
}

test "an old screen is replaced" with scenarios {
  with_tool(() => {
    write_file("old", each(waiting, "\u{feff}{waiting.replace("\n", "\r\n")}", after_class))
    expect run_command("--options yes,no --live --screen old").exit_code == 0
    expect read_file("old") == waiting
  })
}

const not_screens: List<Text> = [
  "no\nyes\nyes\nno\nyes\nyes\nyes\nno\nyes\n",
  "\n",
  "\u{feff}",
  "\nPoll results\n",
  "Poll result",
  "Poll results",
  "\u{feff}Poll results\r\nyes\r\n",
  "Poll results \n",
  "Poll results from last week\n",
]

fn expect_refusal(arguments: Str) {
  outcome = run_command("--options yes,no --live {arguments}", input: "yes\nno\n")
  expect outcome.exit_code == 2 and outcome.stdout == ""
  expect outcome.stderr.contains("isn't a screen") and outcome.stderr.lines().size == 1
}

test "any other file is left alone" with scenarios {
  contents = each(not_screens)
  with_tool(() => {
    write_file("answers.txt", contents)
    expect_refusal("--screen answers.txt")
    expect read_file("answers.txt") == contents
  })
}

test "answers that were mistaken for the screen still give their table" with scenarios {
  expected = """
    answers  step  yes         no          reason
          1                                withheld: even a step of 50 could reveal answer 1
          2                                withheld: even a step of 50 could reveal answer 2
          3                                withheld: even a step of 50 could reveal answer 3
          4                                withheld: even a step of 50 could reveal answer 4
          5                                withheld: even a step of 50 could reveal answer 5
          6                                withheld: even a step of 50 could reveal answer 6
          7                                withheld: even a step of 50 could reveal answer 7
          8                                withheld: even a step of 50 could reveal answer 8
          9    50   50% (3-6)   50% (3-6)  coarsened: a step of 25 could reveal answer 9

    1 display for 9 answers. The last one counts 9 of them.

    """
  with_tool(() => {
    write_file("answers.txt", not_screens[0])
    expect_refusal("--screen answers.txt")
    expect run_command("--options yes,no answers.txt") == CommandResult { stdout: expected }
  })
}

test "a folder, a device and the file that's being read aren't screens" with scenarios {
  contents = each("", "Poll results\nyes\n", waiting)
  with_tool(() => {
    write_file("polls/answers.txt", contents)
    expect_refusal(
      each("--screen polls", "--screen /dev/null", "--screen ./polls/answers.txt polls/answers.txt")
    )
    expect read_file("polls/answers.txt") == contents
  })
}

table Mistake  | arguments: Str                       | message: Str {
  not_live     | "--options yes,no"                   | "--screen needs --live"
  one_option   | "--options yes --live"               | "at least two options"
  odd_step     | "--options yes,no --live --finest 3" | "has to be 1, 2, 4"
  missing_file | "--options yes,no --live absent"     | "no such file or folder"
  folder       | "--options yes,no --live polls"      | "folder"
}

test "a wrong command line or a FILE that can't be opened leaves the screen" with scenarios {
  mistake = each(Mistake.all)
  before = each(none, some(after_class))
  with_tool(() => {
    write_file("polls/answers.txt", class)
    if before is some(text) { write_file("screen.txt", text) }
    outcome = run_command("--screen screen.txt {mistake.arguments}", input: "yes\nno\n")
    expect outcome.exit_code == 2 and outcome.stdout == ""
    expect outcome.stderr.contains(mistake.message)
    expect read_file("screen.txt") == before
  })
}

// The second is an export, and the third is a screen that answers were added to.
const mistaken_for_screens: List<Text> = ["", "Poll results\n{class}", "{waiting}yes\nno\n"]

test "answers aren't replaced because their file is empty or starts like a screen" with scenarios {
  contents = each(mistaken_for_screens)
  with_tool(() => {
    write_file("answers.txt", contents)
    expect_refusal("--screen answers.txt")
    expect read_file("answers.txt") == contents
  })
}

test "an export that was mistaken for the screen still gives its lines" with scenarios {
  with_tool(() => {
    write_file("export.txt", "Poll results\n{class}")
    expect_refusal("--screen export.txt")
    expect run_command("--options yes,no --live export.txt")
      == CommandResult { exit_code: 1, stdout: class_lines, stderr: skipped([1]) }
  })
}

const has_changed = "poll-protect: screen.txt has changed, so it was left alone\n"

test "notes that are saved over the screen stop the poll, and are kept" with scenarios {
  with_tool(() => {
    process = start_command("--options yes,no --live --screen screen.txt")
    send(process, "yes\n".repeat(8))
    write_file("screen.txt", "My notes\n")
    send(process, "yes\n")
    expect read_file("screen.txt") == "My notes\n"
    expect process.exit_code() == 2 and process.stderr() == has_changed
    expect process.stdout().lines().size == 8
  })
}

test "the screen says that it counts only 17 of 40 answers" with scenarios {
  answers = "ccaaccacccaabbccacbdbdcdbdbbbcbabdaccbbc".bytes.map(letter => "{Char(letter)}")
  screen = """
    Poll results
    a   40% ########
    b    0%
    c   60% ############
    d    0%
    From the first 17 of 40 answers, rounded in steps of 20%.

    """
  with_tool(() => {
    outcome = run_command("--options a,b,c,d --live --screen screen.txt", input: answers.join("\n"))
    expect outcome == run_command("--options a,b,c,d --live", input: answers.join("\n"))
    expect outcome.exit_code == 0
    expect outcome.stdout.contains(
      "\n17: step 20, a 40% (5-7), b 0% (1-2), c 60% (8-10), d 0% (0-1); coarsened"
    )
    expect outcome.stdout.ends_with(
      "\n3 displays for 40 answers. The last one counts 17 of them.\n"
    )
    expect read_file("screen.txt") == screen
  })
}

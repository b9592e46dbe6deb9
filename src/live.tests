// These tests run the real main with --live, on a simulated machine.
import server/scenarios {
  CommandResult, main_host, read_file, run_command, start_command, write_file,
}
import ./helpers { Between, limits, remove_file, send, with_tool }
import ./lecture
import ./wording {
  coarsened, gave_up, screen_after, skipped, small_batch, too_many_counts, unsafe, waiting,
}

test "a line that isn't an option is skipped, and gets no number" with scenarios {
  expected = unsafe(1, 6, 50)
    + coarsened(7, "step 50, yes 50% (2-5), no 0% (0-2), not sure 50% (2-5)", 25)
    + unsafe(8, 10, 50)
    + coarsened(11, "step 25, yes 50% (4-7), no 25% (2-4), not sure 25% (2-4)", 20)
    + "\n2 displays for 11 answers. The last one counts 11 of them.\n"
  lines = "yes,not sure,,yse,  no  ,yes,yes,Yes,not sure,yes,not,no,yes,yes,not sure,"
  with_tool(() => {
    expect run_command("--options 'yes,no,not sure' --live", input: lines.replace(",", "\r\n"))
      == CommandResult { exit_code: 1, stdout: expected, stderr: skipped([4, 8, 11]) }
  })
}

test "giving up is said once, and outranks a skipped line" with scenarios {
  expected = unsafe(1, 6, 50)
    + coarsened(7, "step 50, a 50% (1-5), b 50% (1-5), c 0% (0-2), d 0% (0-2)", 25)
    + unsafe(8, 11, 50)
    + too_many_counts(12, 14)
    + "\n1 display for 14 answers. The last one counts 7 of them.\n"
  input = "a b a c e a d b a a c b a b d ".replace(" ", "\n")
  with_tool(() => {
    expect run_command("--options a,b,c,d --live --max-counts 600", input: input)
      == CommandResult { exit_code: 3, stdout: expected, stderr: skipped([5]) + gave_up }
  })
}

test "a live poll with no answers prints only that there are none" with scenarios {
  nothing = "There are no answers yet.\n"
  with_tool(() => {
    expect run_command("--options yes,no --live") == CommandResult { stdout: nothing }
    expect run_command("--options yes,no --live", input: each(concat(["\nmaybe\n\n"]), [
      '\n', 'n', 'o', 0xff, '\n',
    ])) == CommandResult { exit_code: 1, stdout: nothing, stderr: skipped([2]) }
  })
}

test "each line is dealt with once it's whole, without waiting for more" with scenarios {
  first = unsafe(1, 1, 50)
  second = too_many_counts(2, 2)
  with_tool(() => {
    process = start_command("--options 'y,no,not sure' --live --max-counts 9")
    send(process, "y\nno")
    expect process.stdout() == first and process.stderr() == ""
    send(process, "pe\nno")
    expect process.stdout() == first and process.stderr() == skipped([2])
    send(process, "t sure\n")
    expect process.stdout() == first + second and process.stderr() == skipped([2]) + gave_up
    expect process.exit_code() is none

    process.close_input()
    expect process.wait_for_exit(1s) == 3
    expect process.stdout() == first + second + "\nNothing can be shown yet for 2 answers.\n"
  })
}

test "output that can't be written stops a live poll, while the input is still open"
    with scenarios {
  with_tool(() => {
    process = start_command("--options yes,no --live")
    process.close_output()
    send(process, "yes\n")
    expect process.exit_code() == 2
  })
}

test "an option's control characters are replaced in a live line" with scenarios {
  with_tool(() => {
    expect run_command("--options 'a\tb,c' --live", input: "a\tb\n".repeat(9)).stdout
      .contains("\n9: step 50, a\u{fffd}b 100% (7-9), c 0% (0-2); coarsened")
  })
}

const labels: List<Text> = ["no", "not sure", "sí"]

// Rewrites a row of the table, whose cells are at least two spaces apart, as a live line.
fn as_live_line(row: Str) -> Text {
  cells = row.split_text("  ").map(cell => cell.trim()).filter(cell => not cell.is_empty())
  if cells.size == 2 { return "{cells[0]}: {cells[1]}\n" }
  shares = List.filled_by(labels.size, option => "{labels[option]} {cells[2 + option]}").join(", ")
  "{cells[0]}: step {cells[1]}, {shares}; {cells[cells.size - 1]}\n"
}

// The options have the first places, and the rest are blank or mistakes.
const spellings: List<List<u8>> = [
  concat(["no\n"]),
  concat([" not sure\r\n"]),
  concat(["sí\n"]),
  concat(["\r\n"]),
  concat(["not\n"]),
  ['s', 0xc3, '\n'],
]

// One of the spellings comes a few times over, and is sent in pieces of this many bytes.
data Burst { line: Between<0, 5>, times: Between<1, 4>, piece: Between<1, 12> }

test "the lines and the screen follow the table for the accepted answers, however they're split" (
  bursts: [Burst; 14],
  limit: u8,
) with scenarios {
  set_time_limit(120s)
  arguments = "--options '{labels.join(",")}' {limits[Int(limit) % limits.size]}"
  sent = bursts.flat_map(burst => List.filled(burst.times, burst.line))
  accepted = sent.filter(line => line < labels.size).map(line => "{labels[line]}\n")
  mistakes = List.filled_by(sent.size, at => at + 1).filter(number => sent[number - 1] > 3)
  with_tool(() => {
    table_run = run_command(arguments, input: accepted.join(""))
    rows = table_run.stdout.lines()
    expected = if accepted.is_empty() {
      table_run.stdout
    } else {
      rows[1..accepted.size + 1].map(as_live_line).join("") + "\n{rows[rows.size - 1]}\n"
    }

    process = start_command("{arguments} --live --screen screen.txt")
    for byte in "\u{feff}".bytes { send(process, [byte]) }
    for burst in bursts {
      bytes = List.filled(burst.times, spellings[burst.line]).flat_map(line => line)
      for piece in bytes.chunks(burst.piece) {
        send(process, piece)
        expect read_file("screen.txt") == screen_after(process.stdout(), is_ranked: false)
      }
    }

    process.close_input()
    expect process.wait_for_exit(1s) == max(table_run.exit_code, min(mistakes.size, 1))
    expect process.stdout() == expected
    expect process.stderr().replace(gave_up, "") == skipped(mistakes)
    expect process.stderr().count(gave_up) == table_run.stderr.count(gave_up)
  })
}

fn even_screen(answers: Str, step: Int) -> Text {
  "Poll results\nyes   50% ##########\nno    50% ##########\n"
    + "From the first {answers} answers, rounded in steps of {step}%.\n"
}

test "a lecture leaves its last display on the screen" with scenarios {
  with_tool(() => {
    expect run_command("--options yes,no --live --screen screen.txt", input: lecture.answers)
      == CommandResult { stdout: lecture.lines }
    expect read_file("screen.txt") == lecture.screen
  })
}

test "a screen that counts only 17 of 40 answers says so" with scenarios {
  answers = "ccaaccacccaabbccacbdbdcdbdbbbcbabdaccbbc".bytes.map(letter => "{Char(letter)}")
  screen = """
    Poll results
    a   40% ########
    b    0%
    c   60% ############
    d    0%
    From the first 17 of 40 answers, rounded in steps of 20%.

    """
  with_tool(() => {
    outcome = run_command("--options a,b,c,d --live --screen screen.txt", input: answers.join("\n"))
    expect outcome == run_command("--options a,b,c,d --live", input: answers.join("\n"))
    expect outcome.exit_code == 0
    expect outcome.stdout.contains(
      "\n17: step 20, a 40% (5-7), b 0% (1-2), c 60% (8-10), d 0% (0-1); coarsened"
    )
    expect outcome.stdout.ends_with(
      "\n3 displays for 40 answers. The last one counts 17 of them.\n"
    )
    expect read_file("screen.txt") == screen
  })
}

test "a file of answers is read under the lecturer's limits, over an old screen" with scenarios {
  expected = small_batch(1, 5)
    + unsafe(6, 8, 50)
    + coarsened(9, "step 50, yes 50% (3-6), no 50% (3-6)", 25)
    + small_batch(10, 14)
    + "15: step 25, yes 50% (6-9), no 50% (6-9); safe at the finest step\n"
    + small_batch(16, 20)
    + coarsened(21, "step 50, yes 50% (6-15), no 50% (6-15)", 25)
    + small_batch(22, 22)
    + "\n3 displays for 22 answers. The last one counts 21 of them.\n"
  answers = "yes no yes yes no yes no no yes yes maybe maybe "
    + "no yes yes yes no yes no yes yes yes no yes "
  with_tool(() => {
    write_file("answers.txt", answers.replace(" ", "\n"))
    write_file("screen.txt", even_screen("9", 50).replace("yes ", "red ").replace("no  ", "blue"))
    expect run_command(
      "--options yes,no --live --finest 25 --batch 6 --screen screen.txt answers.txt"
    ) == CommandResult { exit_code: 1, stdout: expected, stderr: skipped([11, 12]) }
    expect read_file("screen.txt") == even_screen("21 of 22", 50)
  })
}

test "the screen waits from the start, and only answers from the first display on touch it"
    with scenarios {
  with_tool(() => {
    process = start_command("--options a,b,c,d --live --screen screen.txt --max-counts 600")
    send(process, "")
    expect read_file("screen.txt") == waiting

    for at, answer in "a b a c a d b a a c b a b d".words().list() {
      remove_file("screen.txt")
      send(process, "maybe\n\n")
      expect read_file("screen.txt") is none
      send(process, "{answer}\n")
      expect (read_file("screen.txt") is none) == (at + 1 < 7)
    }

    expect read_file("screen.txt") is some(screen)
      and screen.ends_with("\nFrom the first 7 of 14 answers, rounded in steps of 50%.\n")
    remove_file("screen.txt")
    expect process.stderr().contains(gave_up)
    process.close_input()
    expect process.wait_for_exit(1s) == 3 and read_file("screen.txt") is none
  })
}

test "a display that can't be saved stops the poll, before its line is printed" with scenarios {
  with_tool(() => {
    process = start_command("--options yes,no --live --screen screen.txt")
    send(process, "yes\n".repeat(8))
    main_host().edit_disk(disk => { disk.free_bytes = 0 })
    send(process, "yes\n")
    expect process.exit_code() == 2 and process.stdout().lines().size == 8
    expect read_file("screen.txt") == waiting
  })
}

test "a withheld answer whose screen can't be saved stops the poll, before its line is printed"
    with scenarios {
  with_tool(() => {
    process = start_command("--options yes,no --live --screen screen.txt")
    send(process, lecture.answers)
    main_host().edit_disk(disk => { disk.free_bytes = 0 })
    expect run_command("--options yes,no --live", input: lecture.answers + "no\n").stdout
      .contains("\n16: withheld")
    send(process, "no\n")
    expect process.exit_code() == 2 and process.stdout().lines().size == 15
    expect read_file("screen.txt") == lecture.screen
  })
}

test "a kill or a failing disk leaves one whole screen" with scenarios {
  (before, input) = each((lecture.screen, ""), (waiting, "yes\n".repeat(9)))
  with_tool(() => {
    write_file("screen.txt", before)
    scenarios.check_all_or_nothing(
      "--options yes,no --live --screen screen.txt",
      input: input,
      except: [:power_loss],  // The screen isn't synced.
      second_run_lasts: false,
    )
  })
}

// Whatever is at the screen's path, and whenever it gets there, only a screen is replaced.
import server/scenarios { CommandResult, read_file, run_command, start_command, write_file }
import ./helpers { Between, remove_file, send, with_tool }
import ./lecture
import ./wording { coarsened, order_warning, skipped, unsafe, waiting }

test "an old screen is replaced" with scenarios {
  with_tool(() => {
    write_file("old", each(waiting, "\u{feff}{waiting.replace("\n", "\r\n")}", lecture.screen))
    expect run_command("--options yes,no --live --screen old").exit_code == 0
    expect read_file("old") == waiting
  })
}

test "a screen that warns about its order is replaced on a restart" with scenarios {
  arguments = "--options a,b,c --live --ranked --screen screen.txt"
  with_tool(() => {
    expect run_command(arguments, input: "a\n".repeat(each(7, 8))).exit_code == 0
    expect read_file("screen.txt") is some(screen) and screen.contains(order_warning)
    expect run_command(arguments).exit_code == 0
    expect read_file("screen.txt") == waiting
  })
}

const nine_answers = "no\nyes\nyes\nno\nyes\nyes\nyes\nno\nyes\n"
const export = "Poll results\n{lecture.answers}"

const not_screens: List<Text> = [
  nine_answers,
  export,
  "Poll results\nyes\nno\nFrom the first lecture\n",
  "{waiting}yes\nno\n",
  "",
  "\n",
  "\u{feff}",
  "\nPoll results\n",
  "Poll result",
  "Poll results",
  "\u{feff}Poll results\r\nyes\r\n",
  "Poll results \n",
  "Poll results from last week\n",
]

fn expect_refusal(arguments: Str) {
  outcome = run_command("--options yes,no --live {arguments}", input: "yes\nno\n")
  expect outcome.exit_code == 2 and outcome.stdout == ""
  expect outcome.stderr.contains("isn't a screen") and outcome.stderr.lines().size == 1
}

test "a file that isn't a screen is left alone, even if it's empty or starts like one"
    with scenarios {
  contents = each(not_screens)
  with_tool(() => {
    write_file("answers.txt", contents)
    expect_refusal("--screen answers.txt")
    expect read_file("answers.txt") == contents
  })
}

test "answers that were mistaken for the screen still give their table" with scenarios {
  expected = """
    answers  step  yes         no          reason
          1                                withheld: even a step of 50 could reveal answer 1
          2                                withheld: even a step of 50 could reveal answer 2
          3                                withheld: even a step of 50 could reveal answer 3
          4                                withheld: even a step of 50 could reveal answer 4
          5                                withheld: even a step of 50 could reveal answer 5
          6                                withheld: even a step of 50 could reveal answer 6
          7                                withheld: even a step of 50 could reveal answer 7
          8                                withheld: even a step of 50 could reveal answer 8
          9    50   50% (3-6)   50% (3-6)  coarsened: a step of 25 could reveal answer 9

    1 display for 9 answers. The last one counts 9 of them.

    """
  with_tool(() => {
    write_file("answers.txt", nine_answers)
    expect_refusal("--screen answers.txt")
    expect run_command("--options yes,no answers.txt") == CommandResult { stdout: expected }
  })
}

test "an export that was mistaken for the screen still gives its lines" with scenarios {
  with_tool(() => {
    write_file("export.txt", export)
    expect_refusal("--screen export.txt")
    expect run_command("--options yes,no --live export.txt")
      == CommandResult { exit_code: 1, stdout: lecture.lines, stderr: skipped([1]) }
  })
}

test "a folder, a device and the file that's being read aren't screens" with scenarios {
  contents = each("", "Poll results\nyes\n", waiting)
  with_tool(() => {
    write_file("polls/answers.txt", contents)
    expect_refusal(
      each("--screen polls", "--screen /dev/null", "--screen ./polls/answers.txt polls/answers.txt")
    )
    expect read_file("polls/answers.txt") == contents
  })
}

test "a ranked poll replaces an old screen, which is then kept if it's given as FILE"
    with scenarios {
  answers = "no no no yes yes no no no no yes yes yes ".replace(" ", "\n")
  expected = unsafe(1, 8, 50)
    + coarsened(9, "step 50, no 100% (7-9), yes 0% (0-2)", 25)
    + unsafe(10, 11, 50)
    + coarsened(12, "step 50, no 50% (7-9), yes 50% (3-5)", 25)
    + "\n2 displays for 12 answers. The last one counts 12 of them.\n"
  screen = """
    Poll results
    no    50% ##########
    yes   50% ##########
    From the first 12 answers, rounded in steps of 50%.

    """
  with_tool(() => {
    write_file("screen.txt", "\u{feff}{waiting.replace("\n", "\r\n")}")
    expect run_command("--options yes,no --live --ranked --screen screen.txt", input: answers)
      == CommandResult { stdout: expected }
    expect read_file("screen.txt") == screen
    expect_refusal("--screen ./screen.txt screen.txt")
    expect read_file("screen.txt") == screen
  })
}

table Mistake  | arguments: Str                       | message: Str {
  not_live     | "--options yes,no"                   | "--screen needs --live"
  one_option   | "--options yes --live"               | "at least two options"
  odd_step     | "--options yes,no --live --finest 3" | "has to be 1, 2, 4"
  missing_file | "--options yes,no --live absent"     | "no such file or folder"
  folder       | "--options yes,no --live polls"      | "folder"
}

test "a wrong command line or a FILE that can't be opened leaves the screen" with scenarios {
  mistake = each(Mistake.all)
  before = each(none, some(lecture.screen))
  with_tool(() => {
    write_file("polls/answers.txt", lecture.answers)
    if before is some(text) { write_file("screen.txt", text) }
    outcome = run_command("--screen screen.txt {mistake.arguments}", input: "yes\nno\n")
    expect outcome.exit_code == 2 and outcome.stdout == ""
    expect outcome.stderr.contains(mistake.message)
    expect read_file("screen.txt") == before
  })
}

table Line    | text: Str                         | ends_screen: Bool {
  heading     | "Poll results"                    | false
  waiting     | "Waiting for enough answers."     | true
  basis       | "From the first 9 answers, rounded in steps of 50%." | true
  row         | "yes   50% ##########"            | false
  blank       | ""                                | false
  near_basis  | "From the first"                  | false
  more_text   | "Waiting for enough answers. yes" | false
  answer      | " yes"                            | false
  long_answer | "From the first lecture"          | true
}

test "at the start, a file is replaced just if it looks like a screen and has no answer" (
  others: [Line; 3],
  count: u8,
  has_mark: Bool,
  has_crlf: Bool,
  has_last_break: Bool,
) with scenarios {
  set_time_limit(120s)
  lines: List<Line> = [each(Line.heading, others[0])]
    + others[1..1 + Int(count) % 3]
    + each([], [Line.waiting], [Line.basis])
  ending = if has_crlf { "\r\n" } else { "\n" }
  contents = (if has_mark { "\u{feff}" } else { "" })
    + lines.map(line => line.text).join(ending)
    + (if has_last_break or lines.last() == :blank { ending } else { "" })
  is_screen = lines[0] == :heading
    and lines[lines.size - 1].ends_screen
    and not lines.any(line => line is :answer | :long_answer)
  with_tool(() => {
    write_file("file", contents)
    outcome = run_command("--options 'yes,From the first lecture' --live --screen file")
    if is_screen {
      expect read_file("file") == waiting
      expect outcome.exit_code == 0
    } else {
      expect read_file("file") == contents
      expect outcome == CommandResult {
        exit_code: 2,
        stderr: "poll-protect: file isn't a screen, so it was left alone\n",
      }
    }
  })
}

fn has_changed(name: Str) -> Text { "poll-protect: {name} has changed, so it was left alone\n" }

test "notes that are saved over the screen stop the poll, and are kept" with scenarios {
  with_tool(() => {
    process = start_command("--options yes,no --live --screen screen.txt")
    send(process, "yes\n".repeat(8))
    write_file("screen.txt", "My notes\n")
    send(process, "yes\n")
    expect read_file("screen.txt") == "My notes\n"
    expect process.exit_code() == 2 and process.stderr() == has_changed("screen.txt")
    expect process.stdout().lines().size == 8
  })
}

// What another program does to the screen. A number says where, or which earlier screen.
type Edit = add_answer | cut(u8) | change_byte(u8) | put_back(u8) | remove

// `screens` ends with the one that's up.
fn edited(screens: [Text], change: Edit) -> Text? {
  text = screens[screens.size - 1]
  match change {
    :add_answer => text + "a\n"
    :cut(at) => text.first_bytes(Int(at) % text.size)
    :change_byte(at) => {
      place = Int(at) % text.size
      "{text.first_bytes(place)}!{text.last_bytes(text.size - place - 1)}"
    }
    :put_back(at) => screens[Int(at) % screens.size]
    :remove => none
  }
}

// The screen at the start, and after each answer, when nothing else touches it.
fn undisturbed_screens(answers: [Text]) -> List<Text> {
  process = start_command("--options a,b --live --screen undisturbed")
  var screens = List<Text>()
  for input in [""] + answers {
    send(process, input)
    screens.push(read_file("undisturbed") else panic("there's a screen from the start"))
  }

  process.close_input()
  expect process.wait_for_exit(1s) == 0
  screens
}

test "during a poll, a file is replaced just if it's missing or is what this run last put there" (
  votes: [Bool; 16],
  moment: Between<0, 15>,
  change: Edit,
) with scenarios {
  set_time_limit(120s)
  answers: List<Text> = votes.map(is_a => if is_a { "a\n" } else { "b\n" })
  with_tool(() => {
    screens = undisturbed_screens(answers)
    process = start_command("--options a,b --live --screen file")
    send(process, answers[..moment].join(""))
    left = edited(screens[..moment + 1], change)
    if left is some(text) { write_file("file", text) } else { remove_file("file") }

    expect read_file("file") == left
    for at in moment..answers.size {
      send(process, answers[at])
      if screens[at + 1] == screens[moment] {
        expect read_file("file") == left
      } else if left is none or left == screens[moment] {
        expect read_file("file") == screens[at + 1]
      } else {
        expect read_file("file") == left
        expect process.exit_code() == 2 and process.stdout().lines().size == at
        expect process.stderr() == has_changed("file")
        return
      }
    }

    process.close_input()
    expect process.wait_for_exit(1s) == 0
  })
}

// Whatever is at the screen's path, and whenever it gets there, only a screen is replaced.
import server/scenarios { CommandResult, read_file, run_command, start_command, write_file }
import ./helpers { Between, remove_file, send, with_tool }
import ./wording

table Line    | text: Str                         | ends_screen: Bool {
  heading     | "Poll results"                    | false
  waiting     | "Waiting for enough answers."     | true
  basis       | "From the first 9 answers, rounded in steps of 50%." | true
  row         | "yes   50% ##########"            | false
  blank       | ""                                | false
  near_basis  | "From the first"                  | false
  more_text   | "Waiting for enough answers. yes" | false
  answer      | " yes"                            | false
  long_answer | "From the first lecture"          | true
}

test "at the start, a file is replaced just if it looks like a screen and has no answer" (
  others: [Line; 3],
  count: u8,
  has_mark: Bool,
  has_crlf: Bool,
  has_last_break: Bool,
) with scenarios {
  set_time_limit(120s)
  lines: List<Line> = [each(Line.heading, others[0])]
    + others[1..1 + Int(count) % 3]
    + each([], [Line.waiting], [Line.basis])
  ending = if has_crlf { "\r\n" } else { "\n" }
  contents = (if has_mark { "\u{feff}" } else { "" })
    + lines.map(line => line.text).join(ending)
    + (if has_last_break or lines.last() == :blank { ending } else { "" })
  is_screen = lines[0] == :heading
    and lines[lines.size - 1].ends_screen
    and not lines.any(line => line is :answer | :long_answer)
  with_tool(() => {
    write_file("file", contents)
    outcome = run_command("--options 'yes,From the first lecture' --live --screen file")
    if is_screen {
      expect read_file("file") == wording.waiting
      expect outcome.exit_code == 0
    } else {
      expect read_file("file") == contents
      expect outcome == CommandResult {
        exit_code: 2,
        stderr: "poll-protect: file isn't a screen, so it was left alone\n",
      }
    }
  })
}

// What another program does to the screen. A number says where, or which earlier screen.
type Edit = add_answer | cut(u8) | change_byte(u8) | put_back(u8) | remove

// `screens` ends with the one that's up.
fn edited(screens: [Text], change: Edit) -> Text? {
  text = screens[screens.size - 1]
  match change {
    :add_answer => text + "a\n"
    :cut(at) => text.first_bytes(Int(at) % text.size)
    :change_byte(at) => {
      place = Int(at) % text.size
      "{text.first_bytes(place)}!{text.last_bytes(text.size - place - 1)}"
    }
    :put_back(at) => screens[Int(at) % screens.size]
    :remove => none
  }
}

// The screen at the start, and after each answer, when nothing else touches it.
fn undisturbed_screens(answers: [Text]) -> List<Text> {
  process = start_command("--options a,b --live --screen undisturbed")
  var screens = List<Text>()
  for input in [""] + answers {
    send(process, input)
    screens.push(read_file("undisturbed") else panic("there's a screen from the start"))
  }

  process.close_input()
  expect process.wait_for_exit(1s) == 0
  screens
}

test "later, a file is replaced just if it's missing or is what this run last put there" (
  votes: [Bool; 16],
  moment: Between<0, 15>,
  change: Edit,
) with scenarios {
  set_time_limit(120s)
  answers: List<Text> = votes.map(is_a => if is_a { "a\n" } else { "b\n" })
  with_tool(() => {
    screens = undisturbed_screens(answers)
    process = start_command("--options a,b --live --screen file")
    send(process, answers[..moment].join(""))
    left = edited(screens[..moment + 1], change)
    if left is some(text) { write_file("file", text) } else { remove_file("file") }

    expect read_file("file") == left
    for at in moment..answers.size {
      send(process, answers[at])
      if screens[at + 1] == screens[moment] {
        expect read_file("file") == left
      } else if left is none or left == screens[moment] {
        expect read_file("file") == screens[at + 1]
      } else {
        expect read_file("file") == left
        expect process.exit_code() == 2 and process.stdout().lines().size == at
        expect process.stderr() == "poll-protect: file has changed, so it was left alone\n"
        return
      }
    }

    process.close_input()
    expect process.wait_for_exit(1s) == 0
  })
}

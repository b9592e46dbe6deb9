// These tests run the real main on input whose last line is still being written.
import server/scenarios { CommandResult, run_command, write_file }
import ./helpers { Between, with_tool }
import ./wording { coarsened, skipped, unsafe }

const six_answers = "yes\nyes\nno\nno\nnot sure\nnot sure\n"

test "the start of \"not sure\" isn't counted as a no" with scenarios {
  expected = unsafe(1, 6, 50) + "\nNothing can be shown yet for 6 answers.\n"
  warning = "poll-protect: line 7 has no line break and may be unfinished, so it was skipped\n"
  with_tool(() => {
    write_file("answers.txt", six_answers + "no")
    expect run_command("--options 'yes,no,not sure' --live answers.txt")
      == CommandResult { exit_code: 1, stdout: expected, stderr: warning }
  })
}

test "a live poll skips a last line with no line break, even if it's a whole option"
    with scenarios {
  expected = unsafe(1, 6, 50)
    + coarsened(7, "step 50, yes 50% (2-5), no 0% (0-2), not sure 50% (2-5)", 25)
    + unsafe(8, 10, 50)
    + "\n1 display for 10 answers. The last one counts 7 of them.\n"
  warnings = skipped([4, 8, 11])
    + "poll-protect: line 15 has no line break and may be unfinished, so it was skipped\n"
  lines = "yes,not sure,,yse,  no  ,yes,yes,Yes,not sure,yes,not,no,yes,yes,not sure"
  with_tool(() => {
    expect run_command("--options 'yes,no,not sure' --live", input: lines.replace(",", "\r\n"))
      == CommandResult { exit_code: 1, stdout: expected, stderr: warnings }
  })
}

test "the table refuses a last line with no line break, whatever it says" with scenarios {
  input = "{six_answers}\n{each("yes", "no", "not sure", "maybe", "no\r")}"
  with_tool(() => {
    expect run_command("--options 'yes,no,not sure'", input: input) == CommandResult {
      exit_code: 1,
      stderr: "poll-protect: line 8 has no line break and may be unfinished\n",
    }
  })
}

table OptionList | options: Str        | has_prefix: Bool {
  shorter_last   | "not sure,yes,no"   | true
  numbers        | "1,2,10"            | true
  accented       | "sí, sí señor,no"   | true
  same_start     | "agree,against,nó"  | false
  same_end       | "sure,not sure,yes" | false
}

fn complaint(problem: Str, is_live: Bool) -> Text {
  "poll-protect: line 7 {problem}{if is_live { ", so it was skipped" } else { "" }}\n"
}

// The seventh answer gets the first display, so counting it wrongly shows.
test "wherever the input is cut, the last line is counted as it will be, or else left out" (
  choices: [Between<0, 2>; 7],
  offered: OptionList,
  is_live: Bool,
  is_from_windows: Bool,
) with scenarios {
  set_time_limit(120s)
  labels = offered.options.split(',').list()
  (mark, ending) = if is_from_windows { ("\u{feff}", "\r\n") } else { ("", "\n") }
  lines = choices.map(choice => "{labels[choice]}{ending}")
  earlier = mark + lines[..6].join("")
  arguments = "--options '{offered.options}' {if is_live { "--live" } else { "" }}"
  with_tool(() => {
    without = run_command(arguments, input: earlier)
    finished = run_command(arguments, input: earlier + lines[6])
    expect finished.exit_code == 0 and finished.stdout.contains("1 display for 7 answers")
    for size in 0..lines[6].size {
      written = lines[6].bytes[..size]
      outcome = run_command(arguments, input: concat([earlier, written]))
      left_out = CommandResult { exit_code: 1, stdout: if is_live { without.stdout } else { "" } }
      if written.trim().is_empty() {
        expect outcome == without
      } else if offered.has_prefix {
        stderr = complaint("has no line break and may be unfinished", is_live)
        expect outcome == CommandResult { ..left_out, stderr }
      } else if written.trim() == lines[6].bytes.trim() {
        expect outcome == finished
      } else {
        stderr = complaint("isn't one of the options", is_live)
        expect outcome == CommandResult { ..left_out, stderr }
      }
    }
  })
}

test "a blank last line needs no line break" with scenarios {
  arguments = "--options 'yes,no,not sure' {each("", "--live")}"
  with_tool(() => {
    expect run_command(arguments, input: each("\u{feff}", " \t", "\r", "\n\u{a0}", "\n \r\n\t"))
      == CommandResult { stdout: "There are no answers yet.\n" }
  })
}

test "a byte-order mark is only dropped at the start, and isn't a line break" with scenarios {
  with_tool(() => {
    expect run_command("--options no,not", input: "\u{feff}no").stderr
      == "poll-protect: line 1 has no line break and may be unfinished\n"
    expect run_command("--options no,not", input: "\u{feff}no\n\u{feff}no\n").stderr
      == "poll-protect: line 2 isn't one of the options\n"
  })
}

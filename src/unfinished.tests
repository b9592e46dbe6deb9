// These tests run the real main on input whose last line is still being written.
import server/scenarios { CommandResult, run_command, write_file }
import ./main

fn with_tool(scene: fn()) { scenarios.run(main.main, autostart: false, scene) }

const six_answers = "yes\nyes\nno\nno\nnot sure\nnot sure\n"

test "the start of \"not sure\" isn't counted as a no" with scenarios {
  expected = """
    1: withheld: even a step of 50 could reveal answer 1
    2: withheld: even a step of 50 could reveal answer 2
    3: withheld: even a step of 50 could reveal answer 3
    4: withheld: even a step of 50 could reveal answer 4
    5: withheld: even a step of 50 could reveal answer 5
    6: withheld: even a step of 50 could reveal answer 6

    Nothing can be shown yet for 6 answers.

    """
  warning = "poll-protect: line 7 has no line break and may be unfinished, so it was skipped\n"
  with_tool(() => {
    write_file("answers.txt", six_answers + "no")
    expect run_command("--options 'yes,no,not sure' --live answers.txt")
      == CommandResult { exit_code: 1, stdout: expected, stderr: warning }
  })
}

test "the table refuses a last line with no line break, whatever it says" with scenarios {
  input = "{six_answers}\n{each("yes", "no", "not sure", "maybe", "no\r")}"
  with_tool(() => {
    expect run_command("--options 'yes,no,not sure'", input: input) == CommandResult {
      exit_code: 1,
      stderr: "poll-protect: line 8 has no line break and may be unfinished\n",
    }
  })
}

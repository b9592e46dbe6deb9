// These tests run the real main on a simulated machine.
import server/scenarios { CommandResult, run_command }

const class = "yes\nno\nyes\nyes\nno\nyes\nno\nno\nyes\nyes\nno\nyes\nyes\n"

fn with_tool(scene: fn()) {
  scenarios.run(main, autostart: false, files: [("class", class)], scene)
}

test "prints each update with its reason" with scenarios {
  expected = """
    answers  step  yes         no          reason
          1                                withheld: even a step of 50 could reveal answer 1
          2                                withheld: even a step of 50 could reveal answer 2
          3                                withheld: even a step of 50 could reveal answer 3
          4                                withheld: even a step of 50 could reveal answer 4
          5    50   50% (2-3)   50% (2-3)  coarsened: a step of 25 could reveal answer 5
          6    50   50% (2-4)   50% (2-4)  coarsened: a step of 25 could reveal answer 6
          7    50   50% (2-5)   50% (2-5)  coarsened: a step of 25 could reveal answer 7
          8                                withheld: even a step of 50 could reveal answer 8
          9    25   50% (4-5)   50% (4-5)  coarsened: a step of 20 could reveal answer 9
         10    25   50% (4-6)   50% (4-6)  coarsened: a step of 20 could reveal answer 10
         11    20   60% (6-7)   40% (4-5)  coarsened: a step of 10 could reveal answer 11
         12    20   60% (6-8)   40% (4-6)  coarsened: a step of 10 could reveal answer 12
         13                                withheld: a step of 25 could reveal answer 13, and coarser is too vague

    7 displays for 13 answers. The last one counts 12 of them.

    """
  with_tool(() => {
    expect run_command("--options yes,no class") == CommandResult { stdout: expected }
    expect run_command(
      each("--options yes,no", "--options yes,no -"),
      input: class.replace("\n", "\r\n"),
    ) == CommandResult { stdout: expected }
  })
}

test "follows the lecturer's limits" with scenarios {
  expected = """
    answers  step  yes         no          unsure      reason
          1                                            withheld: waiting for a full batch of new answers
          2                                            withheld: waiting for a full batch of new answers
          3                                            withheld: waiting for a full batch of new answers
          4                                            withheld: even a step of 25 could reveal answer 4
          5                                            withheld: even a step of 25 could reveal answer 5
          6                                            withheld: even a step of 25 could reveal answer 6
          7                                            withheld: even a step of 25 could reveal answer 7
          8                                            withheld: even a step of 25 could reveal answer 8
          9    25   50% (4-5)   50% (4-5)    0% (0-1)  safe at the finest step
         10                                            withheld: waiting for a full batch of new answers
         11                                            withheld: waiting for a full batch of new answers
         12                                            withheld: waiting for a full batch of new answers
         13                                            withheld: even a step of 25 could reveal answer 13

    1 display for 13 answers. The last one counts 9 of them.

    """
  with_tool(() => {
    expect run_command("--options yes,no,unsure --finest 25 --coarsest 25 --batch 4 class")
      == CommandResult { stdout: expected }
  })
}

test "says when there's nothing to show" with scenarios {
  with_tool(() => {
    expect run_command("--options a,b") == CommandResult { stdout: "There are no answers yet.\n" }
    expect run_command("--options a,b", input: "a").stdout
      .ends_with("\nNothing can be shown yet for 1 answer.\n")
  })
}

test "a bad answer prints no displays" with scenarios {
  with_tool(() => {
    expect run_command("--options yes,no", input: class + "maybe\n")
      == CommandResult { exit_code: 1, stderr: "poll-protect: line 14 isn't one of the options\n" }
  })
}

test "giving up prints the report so far, and exits with 3" with scenarios {
  expected = """
    answers  step  a  b  reason
          1              withheld: even a step of 50 could reveal answer 1
          2              withheld: there are too many possible counts to check

    Nothing can be shown yet for 2 answers.

    """
  with_tool(() => {
    expect run_command("--options a,b --max-counts 4", input: "a\nb\n") == CommandResult {
      exit_code: 3,
      stdout: expected,
      stderr: "poll-protect: gave up checking. Try fewer options or a higher --max-counts\n",
    }
  })
}

table Mistake   | arguments: Str                        | message: Str {
  no_options    | "class"                               | "--options is needed"
  one_option    | "--options yes class"                 | "--options needs at least two options"
  odd_step      | "--options yes,no --finest 3 class"   | "has to be 1, 2, 4, 5, 10, 20, 25 or 50"
  zero_step     | "--options yes,no --coarsest 0 class" | "--coarsest: has to be 1, 2, 4"
  crossed_steps | "--options yes,no --finest 10 --coarsest 5 class" | "--finest is above --coarsest"
  empty_batch   | "--options yes,no --batch 0 class"    | "--batch must be at least 1"
  missing_file  | "--options yes,no absent"             | "\"absent\": no such file or folder"
}

test "a mistake on the command line exits with 2" with scenarios {
  mistake = each(Mistake.all)
  with_tool(() => {
    outcome = run_command(mistake.arguments)
    expect outcome.exit_code == 2 and outcome.stdout == ""
    expect outcome.stderr.contains(mistake.message)
  })
}

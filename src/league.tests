// These tests run the real main with --ranked, on a simulated machine.
import server/scenarios { CommandResult, read_file, run_command, start_command, write_file }
import ./helpers { Run, answers_in, limits, send, with_tool }
import ./wording {
  coarsened, gave_up, order_warning, screen_after, shares_in, skipped, small_batch, too_many_counts,
  unsafe, vague,
}

// Each of the answers ends in a comma.
fn run_live(arguments: Str, answers: Str) -> CommandResult {
  run_command("--live {arguments}", input: answers.replace(",", "\n"))
}

test "the line and the screen list the most popular option first" with scenarios {
  answers = "blue,blue,red,red,blue,blue,blue,green,blue,blue,blue,red,green,green,blue,"
    + "blue,blue,blue,green,red,red,red,green,green,green,blue,blue,blue,red,red,"
    + "green,red,blue,"
  expected = unsafe(1, 30, 10)
    + coarsened(31, "step 10, blue 50% (14-17), red 30% (8-11), green 20% (5-8)", 5)
    + unsafe(32, 33, 10)
    + "\n1 display for 33 answers. The last one counts 31 of them.\n"
  screen = """
    Poll results
    blue    50% ##########
    red     30% ######
    green   20% ####
    From the first 31 of 33 answers, rounded in steps of 10%.

    """
  with_tool(() => {
    expect run_live("--options red,green,blue --ranked --coarsest 10 --screen screen.txt", answers)
      == CommandResult { stdout: expected }
    expect read_file("screen.txt") == screen
  })
}

test "a ranked line lists an option at 0%, and needs no screen" with scenarios {
  answers = "no,no,yes,no,no,no,no,no,no,no,no,no,no,no,no,"
  expected = unsafe(1, 8, 50)
    + coarsened(9, "step 50, no 100% (7-9), yes 0% (0-2)", 25)
    + unsafe(10, 11, 50)
    + coarsened(12, "step 50, no 100% (10-12), yes 0% (0-2)", 25)
    + coarsened(13, "step 50, no 100% (10-13), yes 0% (0-3)", 25)
    + unsafe(14, 15, 50)
    + "\n3 displays for 15 answers. The last one counts 13 of them.\n"
  with_tool(() => {
    expect run_live("--options yes,no --ranked", answers) == CommandResult { stdout: expected }
  })
}

test "an option moves up when it overtakes another, but only with --ranked" with scenarios {
  answers = "no,no,no,no,yes,no,no,no,no,yes,yes,no,yes,yes,no,yes,yes,yes,no,yes,yes,no,"
    + "no,yes,yes,no,yes,yes,yes,no,yes,no,"
  expected = unsafe(1, 20, 20)
    + "21: step 20, no 60% (11-14), yes 40% (7-10); safe at the finest step\n"
    + unsafe(22, 30, 20)
    + "31: step 20, yes 60% (16-20), no 40% (11-15); safe at the finest step\n"
    + "32: step 20, yes 60% (16-21), no 40% (11-16); safe at the finest step\n"
    + "\n3 displays for 32 answers. The last one counts 32 of them.\n"
  unranked = expected.replace("no 60% (11-14), yes 40% (7-10)", "yes 40% (7-10), no 60% (11-14)")
  arguments = "--options yes,no --finest 20 --coarsest 20"
  with_tool(() => {
    expect run_live("{arguments} --ranked --screen screen.txt", answers)
      == CommandResult { stdout: expected }
    expect read_file("screen.txt") is some(screen) and screen.starts_with("Poll results\nyes ")
    expect run_live(arguments, answers) == CommandResult { stdout: unranked }
  })
}

test "a file with a mistake in it is ranked, and the mistake gets a warning" with scenarios {
  answers = "disagree,disagree,agree,agree,disagree,agre,disagree,disagree,not sure,,"
    + "disagree,disagree,disagree,not sure,not sure,not sure,disagree,disagree,"
    + "disagree,disagree,not sure,not sure,agree,agree,not sure,not sure,not sure,"
    + "disagree,disagree,disagree,not sure,agree,not sure,not sure,no opinion,"
    + "disagree,"
  expected = unsafe(1, 30, 10)
    + coarsened(
      31,
      "step 10, disagree 50% (14-17), not sure 30% (8-11), agree 20% (5-7), no opinion 0% (0-1)",
      5,
    )
    + unsafe(32, 34, 10)
    + "\n1 display for 34 answers. The last one counts 31 of them.\n"
  screen = """
    Poll results
    disagree     50% ##########
    not sure     30% ######
    agree        20% ####
    no opinion    0%
    From the first 31 of 34 answers, rounded in steps of 10%.

    """
  options = "--options 'agree,not sure,no opinion,disagree'"
  with_tool(() => {
    write_file("answers.txt", answers.replace(",", "\n"))
    expect run_live("{options} --ranked --coarsest 10 --screen screen.txt answers.txt", "")
      == CommandResult { exit_code: 1, stdout: expected, stderr: skipped([6]) }
    expect read_file("screen.txt") == screen
  })
}

test "each batch is ranked afresh" with scenarios {
  answers = "red,blue,red,red,blue,red,red,red,green,blue,red,red,blue,green,blue,red,"
    + "blue,red,blue,red,blue,red,blue,green,red,green,red,red,green,green,red,"
    + "green,blue,red,blue,blue,blue,blue,blue,green,blue,green,red,blue,blue,blue,"
    + "blue,blue,blue,blue,blue,blue,blue,blue,blue,"
  expected = small_batch(1, 19)
    + unsafe(20, 30, 10)
    + coarsened(31, "step 10, red 50% (14-17), blue 30% (8-11), green 20% (5-7)", 5)
    + small_batch(32, 50)
    + coarsened(51, "step 10, blue 50% (23-28), red 30% (14-18), green 20% (7-13)", 5)
    + small_batch(52, 55)
    + "\n2 displays for 55 answers. The last one counts 51 of them.\n"
  with_tool(() => {
    expect run_live("--options red,green,blue --ranked --coarsest 10 --batch 20", answers)
      == CommandResult { stdout: expected }
  })
}

test "a ranked poll that gives up says so, and exits with 3" with scenarios {
  answers = "no,no,yes," + "no,".repeat(45)
  expected = unsafe(1, 8, 50)
    + "9: step 50, no 100% (7-9), yes 0% (0-2); safe at the finest step\n"
    + unsafe(10, 11, 50)
    + "12: step 50, no 100% (10-12), yes 0% (0-2); safe at the finest step\n"
    + "13: step 50, no 100% (10-13), yes 0% (0-3); safe at the finest step\n"
    + unsafe(14, 15, 50)
    + "16: step 50, no 100% (13-16), yes 0% (0-3); safe at the finest step\n"
    + "17: step 50, no 100% (13-17), yes 0% (0-4); safe at the finest step\n"
    + unsafe(18, 19, 50)
    + "20: step 50, no 100% (16-20), yes 0% (0-4); safe at the finest step\n"
    + "21: step 50, no 100% (16-21), yes 0% (0-5); safe at the finest step\n"
    + unsafe(22, 23, 50)
    + "24: step 50, no 100% (19-24), yes 0% (0-5); safe at the finest step\n"
    + "25: step 50, no 100% (19-25), yes 0% (0-6); safe at the finest step\n"
    + unsafe(26, 27, 50)
    + "28: step 50, no 100% (22-28), yes 0% (0-6); safe at the finest step\n"
    + "29: step 50, no 100% (22-29), yes 0% (0-7); safe at the finest step\n"
    + unsafe(30, 31, 50)
    + too_many_counts(32, 48)
    + "\n11 displays for 48 answers. The last one counts 29 of them.\n"
  with_tool(() => {
    expect run_live("--options yes,no --ranked --finest 50 --max-counts 20", answers)
      == CommandResult { exit_code: 3, stdout: expected, stderr: gave_up }
  })
}

test "--ranked needs --live, and the help describes it" with scenarios {
  with_tool(() => {
    arguments = "--options yes,no --ranked {each("", "--screen screen.txt")}"
    outcome = run_command(arguments, input: "no\nno\nyes\n")
    expect outcome.exit_code == 2 and outcome.stdout == ""
    expect outcome.stderr.contains("--ranked needs --live")
    expect read_file("screen.txt") is none
    expect run_command("--help").stdout.contains("--ranked        with --live, list the most")
  })
}

// Ranked by their votes, only the first class would get yes on top, which would show that its tenth
// answer was yes.
test "overtaking behind equal percentages doesn't give the answer away" with scenarios {
  answers = "yes,yes,yes,yes,no,no,no,no,no," + each("yes,", "no,")
  expected = unsafe(1, 8, 50)
    + coarsened(9, "step 50, yes 50% (3-6), no 50% (3-6)", 25)
    + coarsened(10, "step 50, yes 50% (3-7), no 50% (3-7)", 25)
    + "\n2 displays for 10 answers. The last one counts 10 of them.\n"
  with_tool(() => {
    expect run_live("--options yes,no --ranked", answers) == CommandResult { stdout: expected }
  })
}

// With c above b, the one who chose c would know that all the others chose a.
test "options at 0% don't show which of them has a vote" with scenarios {
  with_tool(() => {
    expect run_live("--options a,b,c --ranked", "a,a,a,a,a,a," + each("a,", "b,", "c,")).stdout
      .contains("\n7: step 50, a 100% (5-7), b 0% (0-1), c 0% (0-1); ")
  })
}

test "equal percentages are ranked when their ranges already show the winner" with scenarios {
  answers = "no,no,no,yes,yes,no,no,no,no,yes,yes,yes,"
  with_tool(() => {
    expect run_live("--options yes,no --ranked --screen screen.txt", answers).stdout
      .contains("\n12: step 50, no 50% (7-9), yes 50% (3-5); ")
    expect read_file("screen.txt") is some(screen) and screen.starts_with("Poll results\nno ")
  })
}

test "the screen warns when 7 votes are above 27" with scenarios {
  answers = "cbcbccbcacbcccccccccacccbbcbcccaaaccccac".bytes.map(letter => "{Char(letter)},")
  expected = unsafe(1, 6, 50)
    + coarsened(7, "step 50, b 50% (2-5), c 50% (2-5), a 0% (0-1)", 25)
    + unsafe(8, 12, 50)
    + coarsened(13, "step 25, c 75% (8-11), b 25% (2-4), a 0% (0-1)", 20)
    + vague(14, 17, 25)
    + coarsened(18, "step 50, b 50% (4-9), c 50% (8-13), a 0% (0-4)", 25)
    + coarsened(19, "step 25, c 75% (12-14), b 25% (4-7), a 0% (0-2)", 20)
    + vague(20, 21, 25)
    + coarsened(22, "step 20, c 80% (15-17), b 20% (4-6), a 0% (0-2)", 10)
    + vague(23, 23, 20)
    + vague(24, 24, 25)
    + coarsened(25, "step 20, c 80% (18-20), b 20% (4-7), a 0% (0-2)", 10)
    + vague(26, 26, 20)
    + vague(27, 27, 25)
    + coarsened(28, "step 20, c 80% (19-23), b 20% (4-8), a 0% (0-3)", 10)
    + vague(29, 29, 20)
    + vague(30, 34, 25)
    + vague(35, 36, 25, at_risk: 22)
    + vague(37, 39, 25)
    + coarsened(40, "step 50, b 50% (7-20), c 50% (19-30), a 0% (0-10)", 25)
    + "\n8 displays for 40 answers. The last one counts 40 of them.\n"
  screen = """
    Poll results
    b   50% ##########
    c   50% ##########
    a    0%
    Equal percentages may be in the wrong order.
    From the first 40 answers, rounded in steps of 50%.

    """
  with_tool(() => {
    expect run_live("--options a,b,c --ranked --screen screen.txt", answers.join(""))
      == CommandResult { stdout: expected }
    expect read_file("screen.txt") == screen
  })
}

const labels: List<Text> = ["a", "b", "c"]

test "ranking only moves the options, and the screen follows the line with no bar out of place" (
  runs: [Run<1, 6>; 8],
  limit: u8,
) with scenarios {
  set_time_limit(120s)
  arguments = "--options a,b,c {limits[Int(limit) % limits.size]}"
  answers = answers_in(runs, labels.size).map(answer => "{labels[answer]},")
  with_tool(() => {
    unranked = run_live(arguments, answers.join(""))
    process = start_command("--live {arguments} --ranked --screen screen.txt")
    for at, answer in answers {
      send(process, answer.replace(",", "\n"))
      printed = process.stdout()
      expect printed.lines().size == at + 1
      screen = read_file("screen.txt") else panic("there's a screen")
      expect screen == screen_after(printed, is_ranked: true)
      if not printed.lines()[at].contains(": step ") { continue }

      rows = screen.lines()[1..4]
      expect rows.map(row => -row.count("#")).is_sorted()

      // Unless it warns, the class can trust the order.
      votes = rows.map(row => answers[..at + 1].count(given => given[0] == row[0]))
      expect screen.contains(order_warning) or votes.reversed().is_sorted()
    }

    process.close_input()
    expect process.wait_for_exit(1s) == unranked.exit_code and process.stderr() == unranked.stderr
    expect process.stdout().lines().map(line => {
      shares = shares_in(line)
      if line.contains(": step ") {
        line.replace(shares.join(", "), shares.sorted().join(", "))
      } else {
        "{line}"
      }
    }) == unranked.stdout.lines().map(line => "{line}")
  })
}

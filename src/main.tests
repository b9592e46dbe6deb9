// These tests run the real main on a simulated machine.
import shlex
import system
import server/scenarios { CommandResult, run_command, write_file }
import ./helpers { Run, answers_in, with_tool }
import ./model { Limits, Model, tally_of }
import ./wording

const class = "yes\nno\nyes\nyes\nno\nyes\nno\nno\nyes\nyes\nno\nyes\nyes\n"

test "the table has each update with its reason" with scenarios {
  expected = """
    answers  step  yes         no          reason
          1                                withheld: even a step of 50 could reveal answer 1
          2                                withheld: even a step of 50 could reveal answer 2
          3                                withheld: even a step of 50 could reveal answer 3
          4                                withheld: even a step of 50 could reveal answer 4
          5                                withheld: even a step of 50 could reveal answer 5
          6                                withheld: even a step of 50 could reveal answer 6
          7                                withheld: even a step of 50 could reveal answer 7
          8                                withheld: even a step of 50 could reveal answer 8
          9    50   50% (3-6)   50% (3-6)  coarsened: a step of 25 could reveal answer 9
         10    50   50% (3-7)   50% (3-7)  coarsened: a step of 25 could reveal answer 10
         11    50   50% (3-8)   50% (3-8)  coarsened: a step of 25 could reveal answer 11
         12                                withheld: even a step of 50 could reveal answer 12
         13                                withheld: even a step of 50 could reveal answer 13

    3 displays for 13 answers. The last one counts 11 of them.

    """
  with_tool(() => {
    write_file("class", class)
    expect run_command("--options yes,no class") == CommandResult { stdout: expected }
    expect run_command(
      each("--options yes,no", "--options yes,no -"),
      input: class.replace("\n", "\r\n"),
    ) == CommandResult { stdout: expected }
  })
}

test "spaces, blank lines, CR LF and a byte-order mark don't change the table" with scenarios {
  expected = """
    answers  step  sí          no          not sure    reason
          1                                            withheld: even a step of 50 could reveal answer 1
          2                                            withheld: even a step of 50 could reveal answer 2
          3                                            withheld: even a step of 50 could reveal answer 3
          4                                            withheld: even a step of 50 could reveal answer 4
          5                                            withheld: even a step of 50 could reveal answer 5
          6                                            withheld: even a step of 50 could reveal answer 6
          7    50   50% (2-5)    0% (0-2)   50% (2-5)  coarsened: a step of 25 could reveal answer 7
          8                                            withheld: even a step of 50 could reveal answer 8
          9                                            withheld: even a step of 50 could reveal answer 9
         10                                            withheld: even a step of 50 could reveal answer 10
         11    25   50% (4-7)   25% (2-4)   25% (2-4)  coarsened: a step of 20 could reveal answer 11
         12    20   60% (6-8)   20% (2-3)   20% (2-3)  coarsened: a step of 10 could reveal answer 12
         13                                            withheld: a step of 25 could reveal answer 13, and coarser is too vague

    3 displays for 13 answers. The last one counts 12 of them.

    """
  lines = "\u{feff}sí, not sure\t,no,sí,sí, not sure\t,,sí,no,sí, not sure\t,sí,sí,no,  "
  with_tool(() => {
    expect run_command("--options ' sí, no ,not sure' -", input: lines.replace(",", "\r\n"))
      == CommandResult { stdout: expected }
  })
}

test "the table keeps to a batch and a single step" with scenarios {
  expected = """
    answers  step  yes          no           unsure      reason
          1                                              withheld: waiting for a full batch of new answers
          2                                              withheld: waiting for a full batch of new answers
          3                                              withheld: waiting for a full batch of new answers
          4                                              withheld: even a step of 25 could reveal answer 4
          5                                              withheld: even a step of 25 could reveal answer 5
          6                                              withheld: even a step of 25 could reveal answer 6
          7                                              withheld: even a step of 25 could reveal answer 7
          8                                              withheld: even a step of 25 could reveal answer 8
          9                                              withheld: even a step of 25 could reveal answer 9
         10                                              withheld: even a step of 25 could reveal answer 10
         11                                              withheld: even a step of 25 could reveal answer 11
         12                                              withheld: even a step of 25 could reveal answer 12
         13    25   50% (5-8)    50% (5-8)     0% (0-1)  safe at the finest step
         14                                              withheld: waiting for a full batch of new answers
         15                                              withheld: waiting for a full batch of new answers
         16                                              withheld: waiting for a full batch of new answers
         17                                              withheld: even a step of 25 could reveal answer 17
         18    25   50% (7-11)   50% (7-11)    0% (0-2)  safe at the finest step

    2 displays for 18 answers. The last one counts 18 of them.

    """
  with_tool(() => {
    expect run_command(
      "--options yes,no,unsure --finest 25 --coarsest 25 --batch 4",
      input: class + "yes\nno\nyes\nyes\nno\n",
    ) == CommandResult { stdout: expected }
  })
}

test "the table keeps to a batch and a range of steps" with scenarios {
  expected = """
    answers  step  yes           no           reason
          1                                   withheld: waiting for a full batch of new answers
          2                                   withheld: waiting for a full batch of new answers
          3                                   withheld: waiting for a full batch of new answers
          4                                   withheld: waiting for a full batch of new answers
          5                                   withheld: even a step of 25 could reveal answer 5
          6                                   withheld: even a step of 25 could reveal answer 6
          7                                   withheld: even a step of 25 could reveal answer 7
          8                                   withheld: even a step of 25 could reveal answer 8
          9                                   withheld: even a step of 25 could reveal answer 9
         10                                   withheld: even a step of 25 could reveal answer 10
         11                                   withheld: even a step of 25 could reveal answer 11
         12                                   withheld: even a step of 25 could reveal answer 12
         13                                   withheld: even a step of 25 could reveal answer 13
         14                                   withheld: even a step of 25 could reveal answer 14
         15                                   withheld: even a step of 25 could reveal answer 15
         16                                   withheld: even a step of 25 could reveal answer 16
         17    25   75% (11-14)   25% (3-6)   coarsened: a step of 20 could reveal answer 17
         18                                   withheld: waiting for a full batch of new answers
         19                                   withheld: waiting for a full batch of new answers
         20                                   withheld: waiting for a full batch of new answers
         21                                   withheld: waiting for a full batch of new answers
         22    20   60% (11-15)   40% (7-11)  coarsened: a step of 10 could reveal answer 22
         23                                   withheld: waiting for a full batch of new answers
         24                                   withheld: waiting for a full batch of new answers
         25                                   withheld: waiting for a full batch of new answers
         26                                   withheld: waiting for a full batch of new answers
         27    25   75% (17-20)   25% (7-10)  coarsened: a step of 20 could reveal answer 27
         28                                   withheld: waiting for a full batch of new answers
         29                                   withheld: waiting for a full batch of new answers
         30                                   withheld: waiting for a full batch of new answers

    3 displays for 30 answers. The last one counts 27 of them.

    """
  answers = "yes yes no yes yes no yes no yes yes yes no no yes yes "
    + "no yes yes yes no yes no yes yes yes no yes yes no yes"
  with_tool(() => {
    expect run_command(
      "--options yes,no --finest 10 --coarsest 25 --batch 5",
      input: answers.replace(" ", "\n"),
    ) == CommandResult { stdout: expected }
  })
}

test "a large batch in a large class reaches the finest step" with scenarios {
  letters = "yyyyyynnnyyyyyynnnnyynnnnynnyyyynnyynynnyyyyyynyynyyyyn"
    + "yyynyynyynyyynnyyyyynnnnnyynnynnnyyyyynyyyynyyynyy"
  displays = [
    "  20   60% (13-17)   40% (8-12)   coarsened: a step of 10 could reveal answer 25\n",
    "  10   60% (28-32)   40% (18-22)  coarsened: a step of 5 could reveal answer 50\n",
    "  20   60% (38-52)   40% (23-37)  coarsened: a step of 10 could reveal answer 75\n",
    "   4   64% (62-65)   36% (35-38)  safe at the finest step\n",
  ]
  waiting = "withheld: waiting for a full batch of new answers\n"
  var expected = "answers  step  yes           no            reason\n"
  for count in 1..=105 {
    row = if count % 25 == 0 { displays[count / 25 - 1] } else { " ".repeat(34) + waiting }
    expected.add("{"{count}".pad_start(7)}  {row}")
  }

  expected.add("\n4 displays for 105 answers. The last one counts 100 of them.\n")
  with_tool(() => {
    write_file("answers.txt", letters.replace("n", "no\n").replace("y", "yes\n"))
    expect run_command("--options yes,no --finest 4 --batch 25 answers.txt")
      == CommandResult { stdout: expected }
  })
}

test "the summary says when there's nothing to show" with scenarios {
  with_tool(() => {
    expect run_command("--options a,b") == CommandResult { stdout: "There are no answers yet.\n" }
    expect run_command("--options a,b", input: "a").stdout
      .ends_with("\nNothing can be shown yet for 1 answer.\n")
  })
}

test "a bad answer prints no displays" with scenarios {
  with_tool(() => {
    expect run_command("--options yes,no", input: class + "maybe\n")
      == CommandResult { exit_code: 1, stderr: "poll-protect: line 14 isn't one of the options\n" }
    expect run_command(
      "--options yes,no",
      input: "yes\nno\nyes\nyes\nno\n\nyes\nno\nno\nyes\nYes\nno\n",
    ) == CommandResult { exit_code: 1, stderr: "poll-protect: line 11 isn't one of the options\n" }
  })
}

table Mistake   | arguments: Str                        | message: Str {
  no_options    | "class"                               | "--options is needed"
  one_option    | "--options yes class"                 | "--options needs at least two options"
  repeated      | "--options 'yes,no, yes' class"       | "same option twice"
  odd_step      | "--options yes,no --finest 3 class"   | "has to be 1, 2, 4, 5, 10, 20, 25 or 50"
  zero_step     | "--options yes,no --coarsest 0 class" | "--coarsest: has to be 1, 2, 4"
  crossed_steps | "--options yes,no --finest 10 --coarsest 5 class" | "--finest is above --coarsest"
  empty_batch   | "--options yes,no --batch 0 class"    | "--batch must be at least 1"
  missing_file  | "--options yes,no absent"             | "\"absent\": no such file or folder"
}

test "a mistake on the command line exits with 2" with scenarios {
  mistake = each(Mistake.all)
  with_tool(() => {
    write_file("class", class)
    outcome = run_command(mistake.arguments)
    expect outcome.exit_code == 2 and outcome.stdout == ""
    expect outcome.stderr.contains(mistake.message)
  })
}

// Each run is safe alone, and none can see another, so a warning is all that can prevent this.
test "the help warns that a restart mustn't reorder the options" with scenarios {
  with_tool(() => {
    expect run_command("--help").stdout
      .words()
      .list()
      .join(" ")
      .contains("same limits and the same options, in the same order")
  })
}

// No line could name the third option. If it were accepted, it could be all that left an answer in
// doubt.
test "an option that no line could name is refused" with scenarios {
  with_tool(() => {
    outcome = run_command("--options 'a,b,c\nd'", input: "b\na\nb\na\n" + "b\n".repeat(8))
    expect outcome.exit_code == 2 and outcome.stdout == ""
  })
}

// The last is how an argument holds a byte that isn't UTF-8.
const awkward: List<Text> = [
  "",
  "é",
  " ",
  "\t",
  "\r",
  "\n",
  "\u{a0}",
  "\u{2028}",
  "\u{feff}",
  "\u{10feff}",
]

// The rows of a report, without the heading or the padding.
fn rows_of(outcome: CommandResult) -> List<Text> {
  outcome.stdout.lines()[1..].map(line => line.words().list().join(" "))
}

// The doubt about an answer rests on the other options, so a voter has to be able to choose each.
test "an option is refused, or else it counts as an answer like any other" with scenarios {
  option = "{each(awkward)}x{each(awkward)}y{each(awkward)}"
  arguments = shlex.join(["--options", "a,{option}"])
  with_tool(() => {
    if run_command(arguments).exit_code == 2 { return }

    outcome = run_command(arguments, input: system.raw_name_bytes("{option}\n".repeat(9)))
    expect outcome.exit_code == 0
    expect rows_of(outcome) == rows_of(run_command("--options a,b", input: "b\n".repeat(9)))
  })
}

const labels: List<Text> = ["a", "b", "c", "d"]

fn run_poll(answers: [Size], option_count: Size, limits: Limits) -> CommandResult {
  options = labels[..option_count].join(",")
  steps = "--finest {limits.finest} --coarsest {limits.coarsest}"
  input = answers.map(answer => "{labels[answer]}\n").join("")
  run_command("--options {options} {steps} --batch {limits.batch}", input: input)
}

// Compares every row with the model's. Then gives the first of each pair of voters another answer,
// in a class that fits the same displays and the second's answer, which mustn't change a byte of
// the output.
fn check_class(answers: [Size], option_count: Size, limits: Limits, pairs: [(Size, Size)]) {
  outcome = run_poll(answers, option_count, limits)
  expect outcome.exit_code == 0 and outcome.stderr == ""

  rows = outcome.stdout.lines().map(line => line.words().list().join(" "))
  expect rows.size == answers.size + 3
  var expected = Model(option_count, limits)
  for count in 1..=answers.size {
    expect rows[count] == expected.next_row(tally_of(option_count, answers[..count]))
  }

  for (voter, classmate) in pairs {
    other =
      expected.other_poll(answers, voter, classmate) else panic("answer {voter + 1} is certain")
    expect other[voter] != answers[voter] and other[classmate] == answers[classmate]
    expect run_poll(other, option_count, limits) == outcome
  }
}

table Lecture | option_count: Size | answers: Str {
  split       | 2                  | "abaabababbaabbbabaababbabaaabbababbaabab"
  unanimous   | 2                  | "bbbbbbbbbbbbbbbbbbbbbbbbbbbbbbbbbbbbbbbb"
  late_swing  | 2                  | "aaaaaaaaaaaaaaaaaaaaaaaabbbbbbbbbbbbbbbb"
  three_way   | 3                  | "abcaabcbacabbacaabcbabcaacbabaacbcabaabc"
  one_dissent | 3                  | "aaaaaaaaaaaaaaaaaaaaaaaaaaaacaaaaaaaaaaa"
  four_way    | 4                  | "abcdaabcabdabacbaadb"
}

test "a lecture's report is the model's, and fits two answers for each voter" with scenarios {
  set_time_limit(120s)
  lecture = each(Lecture.all)
  limits = each(Limits {}, Limits { finest: 10, coarsest: 25, batch: 3 })
  answers = lecture.answers.bytes.map(letter => Size(letter - 'a'))
  neighbors = List.filled_by(answers.size, voter => (Size(voter), Size((voter + 1) % answers.size)))
  with_tool(() => check_class(answers, lecture.option_count, limits, neighbors))
}

type OptionCount = Size where 2 <= it <= 3
type Batch = Int where 1 <= it <= 8

// The class has 20 to 40 answers.
test "any class's report, under any limits, is the model's and fits two answers for a voter" (
  runs: [Run<2, 4>; 10],
  option_count: OptionCount,
  steps: (Step, Step),
  batch: Batch,
  seats: (u8, u8),
) with scenarios {
  set_time_limit(120s)
  answers = answers_in(runs, option_count)
  limits = Limits { finest: min(steps.0, steps.1), coarsest: max(steps.0, steps.1), batch }
  voter = Size(Int(seats.0) % answers.size)
  classmate = Size((voter + 1 + Int(seats.1) % (answers.size - 1)) % answers.size)
  with_tool(() => check_class(answers, option_count, limits, [(voter, classmate)]))
}

test "giving up prints the report so far, and exits with 3" with scenarios {
  expected = """
    answers  step  a  b  reason
          1              withheld: even a step of 50 could reveal answer 1
          2              withheld: there are too many possible counts to check

    Nothing can be shown yet for 2 answers.

    """
  with_tool(() => {
    expect run_command("--options a,b --max-counts 4", input: "a\nb\n")
      == CommandResult { exit_code: 3, stdout: expected, stderr: wording.gave_up }
  })
}

test "--max-counts limits the counts that an outsider could work out" with scenarios {
  expected = """
    answers  step  a           b           c           d           reason
          1                                                        withheld: even a step of 50 could reveal answer 1
          2                                                        withheld: even a step of 50 could reveal answer 2
          3                                                        withheld: even a step of 50 could reveal answer 3
          4                                                        withheld: even a step of 50 could reveal answer 4
          5                                                        withheld: even a step of 50 could reveal answer 5
          6                                                        withheld: even a step of 50 could reveal answer 6
          7    50   50% (1-5)   50% (1-5)    0% (0-2)    0% (0-2)  coarsened: a step of 25 could reveal answer 7
          8                                                        withheld: even a step of 50 could reveal answer 8
          9                                                        withheld: even a step of 50 could reveal answer 9
         10                                                        withheld: even a step of 50 could reveal answer 10
         11                                                        withheld: even a step of 50 could reveal answer 11
         12                                                        withheld: there are too many possible counts to check
         13                                                        withheld: there are too many possible counts to check
         14                                                        withheld: there are too many possible counts to check

    1 display for 14 answers. The last one counts 7 of them.

    """
  answers = "a b a c a d b a a c b a d a"
  with_tool(() => {
    outcome = run_command("--options a,b,c,d --max-counts 600", input: answers.replace(" ", "\n"))
    expect outcome.exit_code == 3 and outcome.stdout == expected
    expect outcome.stderr.contains("max-counts")
  })
}

// Each setting that a message could mention, and a change to it, which overrides an earlier value.
table Remedy | mention: Str | change: Str {
  options    | "option"     | "--options a,b"
  finest     | "finest"     | "--finest 25"
  coarsest   | "coarsest"   | "--coarsest 25"
  batch      | "batch"      | "--batch 3"
  max_counts | "max-counts" | "--max-counts 3000"
}

// With three options, the first display needs 108 counts.
type LowLimit = Int where 108 <= it <= 150

// Those rows may have been shown, and a different sequence wouldn't take them into account.
test "taking the advice on giving up repeats the rows that were checked" (
  runs: [Run<2, 4>; 10],
  limit: LowLimit,
) with scenarios {
  input = answers_in(runs, 2).map(answer => "{labels[answer]}\n").join("")
  arguments = "--options a,b,c --max-counts {limit}"
  with_tool(() => {
    first = run_command(arguments, input: input)
    checked = rows_of(first).find_where(row => row.contains("too many")) else return
    advised = Remedy.all.filter(remedy => first.stderr.contains(remedy.mention))
    expect not advised.is_empty()
    for remedy in advised {
      again = run_command("{arguments} {remedy.change}", input: input)
      expect rows_of(again)[..checked] == rows_of(first)[..checked]
      expect again.exit_code == 0
    }
  })
}

// Classes in which a student could work out another's answer from their own, if the program only
// guarded against outsiders.
import server/scenarios { CommandResult, run_command }
import ./helpers { with_tool }

// A display of 100% would tell the first voter that the other four said yes.
test "a lone dissenter isn't told how the others voted" with scenarios {
  expected = """
    answers  step  yes  no  reason
          1                 withheld: even a step of 50 could reveal answer 1
          2                 withheld: even a step of 50 could reveal answer 2
          3                 withheld: even a step of 50 could reveal answer 3
          4                 withheld: even a step of 50 could reveal answer 4
          5                 withheld: even a step of 50 could reveal answer 5

    Nothing can be shown yet for 5 answers.

    """
  with_tool(() => {
    expect run_command("--options yes,no", input: "no\nyes\nyes\nyes\nyes\n")
      == CommandResult { stdout: expected }
  })
}

test "a voter can't learn the answers after theirs" with scenarios {
  expected = """
    answers  step  yes         no          reason
          1                                withheld: even a step of 50 could reveal answer 1
          2                                withheld: even a step of 50 could reveal answer 2
          3                                withheld: even a step of 50 could reveal answer 3
          4                                withheld: even a step of 50 could reveal answer 4
          5                                withheld: even a step of 50 could reveal answer 5
          6                                withheld: even a step of 50 could reveal answer 6
          7                                withheld: even a step of 50 could reveal answer 7
          8                                withheld: even a step of 50 could reveal answer 8
          9    50  100% (7-9)    0% (0-2)  coarsened: a step of 25 could reveal answer 9
         10                                withheld: even a step of 50 could reveal answer 10
         11                                withheld: even a step of 50 could reveal answer 11
         12                                withheld: even a step of 50 could reveal answer 12

    1 display for 12 answers. The last one counts 9 of them.

    """
  answers = "no no yes yes yes yes yes yes yes yes yes yes"
  with_tool(() => {
    expect run_command("--options yes,no", input: answers.replace(" ", "\n"))
      == CommandResult { stdout: expected }
  })
}

test "a voter can't learn an answer before theirs, and the reason names that one" with scenarios {
  expected = """
    answers  step  a           b           c           reason
          1                                            withheld: even a step of 50 could reveal answer 1
          2                                            withheld: even a step of 50 could reveal answer 2
          3                                            withheld: even a step of 50 could reveal answer 3
          4                                            withheld: even a step of 50 could reveal answer 4
          5                                            withheld: even a step of 50 could reveal answer 5
          6                                            withheld: even a step of 50 could reveal answer 6
          7    50   50% (2-5)    0% (0-2)   50% (2-5)  coarsened: a step of 25 could reveal answer 7
          8                                            withheld: even a step of 50 could reveal answer 8
          9                                            withheld: even a step of 50 could reveal answer 9
         10                                            withheld: even a step of 50 could reveal answer 10
         11    25   50% (4-7)   25% (2-4)   25% (2-4)  coarsened: a step of 20 could reveal answer 11
         12    20   40% (4-6)   20% (2-3)   40% (4-5)  coarsened: a step of 10 could reveal answer 12
         13                                            withheld: a step of 25 could reveal answer 12, and coarser is too vague
         14                                            withheld: a step of 25 could reveal answer 14, and coarser is too vague
         15                                            withheld: a step of 25 could reveal answer 15, and coarser is too vague
         16                                            withheld: a step of 25 could reveal answer 16, and coarser is too vague
         17                                            withheld: a step of 25 could reveal answer 17, and coarser is too vague
         18                                            withheld: even a step of 50 could reveal answer 12

    3 displays for 18 answers. The last one counts 12 of them.

    """
  answers = "c a c a c b c a a a b a c c c a c b"
  with_tool(() => {
    expect run_command("--options a,b,c", input: answers.replace(" ", "\n"))
      == CommandResult { stdout: expected }
  })
}

test "a voter from before the last display can't learn an answer either" with scenarios {
  expected = """
    answers  step  a           b           c           reason
          1                                            withheld: even a step of 50 could reveal answer 1
          2                                            withheld: even a step of 50 could reveal answer 2
          3                                            withheld: even a step of 50 could reveal answer 3
          4                                            withheld: even a step of 50 could reveal answer 4
          5                                            withheld: even a step of 50 could reveal answer 5
          6                                            withheld: even a step of 50 could reveal answer 6
          7    50   50% (2-5)   50% (2-5)    0% (0-2)  coarsened: a step of 25 could reveal answer 7
          8                                            withheld: even a step of 50 could reveal answer 8
          9                                            withheld: even a step of 50 could reveal answer 9
         10                                            withheld: even a step of 50 could reveal answer 10
         11                                            withheld: even a step of 50 could reveal answer 11
         12    25   50% (4-7)   25% (2-4)   25% (2-5)  coarsened: a step of 20 could reveal answer 12
         13    20   40% (4-6)   20% (2-4)   40% (4-6)  coarsened: a step of 10 could reveal answer 13
         14                                            withheld: a step of 25 could reveal answer 14, and coarser is too vague
         15                                            withheld: a step of 25 could reveal answer 15, and coarser is too vague
         16                                            withheld: a step of 25 could reveal answer 16, and coarser is too vague
         17                                            withheld: a step of 25 could reveal answer 17, and coarser is too vague

    3 displays for 17 answers. The last one counts 13 of them.

    """
  answers = "c b a a a a b c c b b c c b b a c"
  with_tool(() => {
    expect run_command("--options a,b,c", input: answers.replace(" ", "\n"))
      == CommandResult { stdout: expected }
  })
}

test "a voter from before the last display can't learn an answer when an option has no votes"
    with scenarios {
  expected = """
    answers  step  a           b           c            reason
          1                                             withheld: even a step of 50 could reveal answer 1
          2                                             withheld: even a step of 50 could reveal answer 2
          3                                             withheld: even a step of 50 could reveal answer 3
          4                                             withheld: even a step of 50 could reveal answer 4
          5                                             withheld: even a step of 50 could reveal answer 5
          6                                             withheld: even a step of 50 could reveal answer 6
          7    50    0% (0-1)   50% (2-5)   50% (2-5)   coarsened: a step of 25 could reveal answer 7
          8                                             withheld: even a step of 50 could reveal answer 8
          9                                             withheld: even a step of 50 could reveal answer 9
         10                                             withheld: even a step of 50 could reveal answer 10
         11                                             withheld: even a step of 50 could reveal answer 11
         12                                             withheld: even a step of 50 could reveal answer 12
         13    25    0% (0-1)   25% (2-4)   75% (8-11)  coarsened: a step of 20 could reveal answer 13
         14                                             withheld: a step of 25 could reveal answer 14, and coarser is too vague
         15                                             withheld: a step of 25 could reveal answer 15, and coarser is too vague
         16                                             withheld: a step of 25 could reveal answer 16, and coarser is too vague

    2 displays for 16 answers. The last one counts 13 of them.

    """
  answers = "c c b b c c c b c c c c b b c b"
  with_tool(() => {
    expect run_command("--options a,b,c", input: answers.replace(" ", "\n"))
      == CommandResult { stdout: expected }
  })
}

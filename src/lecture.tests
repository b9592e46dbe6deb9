// One yes-or-no lecture, with what a live poll prints for it, and the screen that it leaves.

pub const answers = "yes\nno\nyes\nyes\nno\nyes\nno\nno\nyes\nyes\nno\nyes\nyes\nyes\nno\n"

pub const lines = """
  1: withheld: even a step of 50 could reveal answer 1
  2: withheld: even a step of 50 could reveal answer 2
  3: withheld: even a step of 50 could reveal answer 3
  4: withheld: even a step of 50 could reveal answer 4
  5: withheld: even a step of 50 could reveal answer 5
  6: withheld: even a step of 50 could reveal answer 6
  7: withheld: even a step of 50 could reveal answer 7
  8: withheld: even a step of 50 could reveal answer 8
  9: step 50, yes 50% (3-6), no 50% (3-6); coarsened: a step of 25 could reveal answer 9
  10: step 50, yes 50% (3-7), no 50% (3-7); coarsened: a step of 25 could reveal answer 10
  11: step 50, yes 50% (3-8), no 50% (3-8); coarsened: a step of 25 could reveal answer 11
  12: withheld: even a step of 50 could reveal answer 12
  13: withheld: even a step of 50 could reveal answer 13
  14: step 25, yes 75% (9-11), no 25% (3-5); coarsened: a step of 20 could reveal answer 14
  15: withheld: a step of 25 could reveal answer 15, and coarser is too vague

  4 displays for 15 answers. The last one counts 14 of them.

  """

pub const screen = """
  Poll results
  yes   75% ###############
  no    25% #####
  From the first 14 of 15 answers, rounded in steps of 25%.

  """

# poll-protect

In a small lecture, watching a poll move from 40 to 45 percent can reveal how one student voted.
This command reads a poll's answers in order, and chooses how coarsely and how often to show the
percentages, so that nobody can be certain of another's answer: neither someone who only watches,
nor a classmate who knows their own.

## Running a poll
Run `stet build`, which writes the program to tmp/main. Have whatever collects the answers add each
to answers.txt, on a line of its own. Before the poll opens, follow that file:

    $ touch answers.txt
    $ tail -n +1 -f answers.txt | (trap '' INT; tmp/main --options yes,no --live --screen screen.txt)

Keep the `-n +1`, or `tail` starts from the last ten lines. The *screen* is the file for the
projector. Show it with something that opens it afresh each time, such as
`watch -t -n 1 cat screen.txt`. At first it says "Waiting for enough answers."

To rehearse, play the class from another terminal. Use a new file for the real poll.

    $ printf '%s\n' yes no yes yes no yes no no yes yse yes no yes yes yes no >> answers.txt

Each answer gets an *update*, which either shows a new *display* or is withheld, with a reason:

    1: withheld: even a step of 50 could reveal answer 1
    ...
    9: step 50, yes 50% (3-6), no 50% (3-6); coarsened: a step of 25 could reveal answer 9
    poll-protect: line 10 isn't one of the options, so it was skipped
    ...
    14: step 25, yes 75% (9-11), no 25% (3-5); coarsened: a step of 20 could reveal answer 14
    15: withheld: a step of 25 could reveal answer 15, and coarser is too vague

A display's percentages are multiples of its step. In brackets are the numbers of votes that could
lie behind them, for someone who has seen every display and knows no answers. The screen keeps the
latest display, and says how many answers there are in all, not counting skipped lines:

    Poll results
    yes   75% ###############
    no    25% #####
    From the first 14 of 15 answers, rounded in steps of 25%.

When the voting closes, press Ctrl-C. Thanks to the `trap`, that stops only `tail`, so the program
prints its summary. The last display stays up.

    4 displays for 15 answers. The last one counts 14 of them.

Without `--live`, it reads all the answers and prints the same updates as a table, or nothing if a
line isn't an option. When a row is withheld, leave the previous display up. You can name a file of
answers in place of standard input, but it's read once and isn't followed, even with `--live`.

    $ printf '%s\n' yes no yes yes no yes no no yes | tmp/main --options yes,no
    answers  step  yes         no          reason
          1                                withheld: even a step of 50 could reveal answer 1
    ...
          9    50   50% (3-6)   50% (3-6)  coarsened: a step of 25 could reveal answer 9

    1 display for 9 answers. The last one counts 9 of them.

| Option | What it does |
|-|-|
| `--finest N`, `--coarsest N` | Limit the step, which is 1, 2, 4, 5, 10, 20, 25 or 50 points. |
| `--batch N` | Wait for at least N new answers before each display. |
| `--max-counts N` | Give up, and withhold the rest, when there are more possible counts than this. |
| `--live` | Print each answer's line at once, and skip a line that isn't an option. |
| `--screen PATH` | With `--live`, keep the latest display in this file. |
| `--ranked` | With `--live`, list the most popular option first. |

It exits with 1 for a line that isn't an option, and with 3 if it gave up. It exits with 2 for a
wrong command line, unreadable input, output that can't be written or a file that `--screen` won't
replace. With `--live`, 2 stops it at once, and the others come at the end, where 3 outranks 1.

## Keeping the answers private
- **Check `--options` before the poll opens.** A misspelled option has all its answers skipped, and
  the screen doesn't show that. Listing one that the class knows wasn't on offer can make answers
  certain.
- **Cast no test vote that the class can see,** since one public answer can give away others.
- **Don't change the options, their order or the limits during a poll,** or to run it again later.
  Two runs that differ often reveal an answer to someone who sees both, and the program can't detect
  that. You may raise `--max-counts`, and add or drop `--ranked`.
- **A restart must replay every answer from the first,** in the same order, as the command above
  does. The screen goes back to waiting, and runs through the same displays.
- **You may delete a skipped line, but never correct it,** since that puts a new answer in the
  middle. Stop the program before you edit the file, or `tail` may lose its place or send the
  answers twice.
- **Don't publish the exact result at the end,** since that could undo the protection.
- **For a second question, stop the program,** and start again with a new file of answers. Two polls
  at once each need their own screen.

The protection has limits:
- **Students who pool their answers can learn others.** After no, no and seven yeses, the display is
  100% (7-9) to 0% (0-2), so the first two together know the other seven. The same goes for a
  student who has learned a classmate's answer, or who answers twice, which the program can't check.
- **A good guess is still possible.** A display of 100% makes each answer likely, and an option can
  be ruled out for a voter, as long as two are left.

## What to expect
**Displays come late and seldom.** With the default limits, the first comes at answer 9 with two
options, and at answer 7 with three to ten, at a step of 50. With `--coarsest 25`, it comes at 17
with two options, and at 13 with three or four. A class of 40 typically gets 17 displays with two
options, and 6 to 8 with three to five.

**Many answers can go uncounted,** even most of them, since the poll's end gets no special display.
With four options, one class ends on "From the first 17 of 40 answers", with its runner-up at 0%.

**With four or five options and about 40 students, consider `--coarsest 20`.** Displays are fewer,
and start at answer 16, but in trials the last was typically closer to the truth. Choose before the
poll.

**With `--ranked`, the first option may not be winning.** Ordering equal percentages by their votes
would give answers away, so they keep their `--options` order unless their ranges tell them apart
(NOTES.md has the exact rule). Equal percentages are common in a small class, and can hide 7 votes
against 27. If two options have the same percentage, even 0%, and their ranges overlap, the screen
adds "Equal percentages may be in the wrong order."

**A last line with no line break may be left out.** If any option is the start of another, as "no"
is of "not sure", such a line is never an answer. Unless it's blank, it's treated like a line that
isn't an option, and the message says that it "may be unfinished". It's safe to finish it and run
again.

**`--screen` only replaces a screen,** since any other file, even an empty one, might be for your
answers. An existing file's first line has to be "Poll results", its last has to be the waiting text
or begin "From the first ", and no line below the first may be an option. Later, the file has to be
missing or exactly as this run left it, or the program stops without printing that answer's line.
Looking and replacing are two steps, so a write that comes between them can be lost. A power cut can
damage the screen.

**The work grows fast with the number of options.** With the default limits, these were the slowest
of several random, lopsided and unanimous classes. `--live` takes about as long, though a screen
brings 10,000 answers to nearly three seconds.

| Options | Answers | Time |
|-:|-:|-|
| 2 | 1,000 | 0.01 s |
| 2 | 10,000 | 0.2 s |
| 4 | 100 | 0.4 s |
| 4 | 1,000 | 4 s |
| 5 | 40 | 0.4 s |
| 5 | 200 | 54 s |
| 6 | 40 | 4 s |
| 6 | 100 | gave up at answer 88, after 142 s and with 1.6 GB in use |
| 10 | 40 | gave up at answer 25, after 33 s |

**Limits that make the displays rarer or coarser can be slow, and that includes a low
`--coarsest`.** Four options with 250 answers and `--coarsest 1` took over three minutes. Six with
`--batch 60` gave up before the first display, after 73 s, and so did four with `--batch 400`, after
nine minutes and with 2 GB in use.

## How it decides
It keeps every tally that fits the displays so far. After each answer it tries the steps from fine
to coarse, and takes the first at which no display that could now appear would make an outsider, or
one classmate, certain of another's answer. It never looks at the real answers to choose, or a delay
would itself give them away. So a reason says what a step *could* reveal, and not what it would have
in your class. If that's several answers, it names the highest-numbered, which isn't always the
newest. A step is "too vague" if it's coarser than the display that's up could now be wrong by,
which is that display's step plus the share of the voters who came after it.

## What's proved
The proofs are about the updates of one run, and not their wording, or the time and memory that they
take.

For any answers and limits (`publish` in src/publisher.stet, and src/promises.stet):
- A display's percentages total 100, and each is less than one step from its true share. An option
  with more votes never has a lower percentage than one with fewer.
- Neither an outsider, nor an earlier or later classmate who knows their own answer, can be certain
  of another's. The class could have got all the same updates with that answer changed.
- Each range runs from the fewest votes that fit the displays so far to the most.
- An update is shown at the finest allowed step that couldn't reveal an answer. It's withheld
  exactly when its batch isn't full, each allowed step could reveal an answer or is too vague, or
  the program has given up. Every reason is true.
- It gives up exactly when the possible tallies, times the number of options, first pass
  `--max-counts`.
- Running again with more answers at the end repeats the earlier updates.
- Choosing the updates finishes and doesn't crash, unless it runs out of memory.

For the command (src/main.stet and src/live.stet):
- It uses your options and limits. The table, the live lines and the screen are made from the
  options and the updates alone, so they give away no more. That doesn't cover the warnings on
  standard error.
- If the options or an answer are refused, no part of the table is printed.
- A live poll's updates are the table's for the answers that it accepted. Whenever it waits for
  input, it has printed a line for each, in order. Nothing else goes to standard output but the
  final summary.
- Before each line is printed, and whenever it waits, the last thing that it put on the screen is
  made from the latest display and the number of answers, or is the waiting text if there's no
  display. It puts nothing else there.
- A live poll writes no file but the screen, and only after it has opened the input and checked that
  file. Before each later replacement, and since it last waited for input, it has found the file
  missing or as it left it.

For the order of the options (src/ranking.stet):
- Each is listed exactly once. Without `--ranked`, they're in their `--options` order.
- With it, no percentage is higher than the one before. Two options are ranked by their real votes,
  with a tie in `--options` order, unless they have the same percentage and their ranges overlap.
  Such a pair keeps its `--options` order, unless the later one has to get above a third.
- A display is judged too close to call exactly when it has such a pair. In any other, no option is
  ranked above one with more votes.

## What's only tested
- Reading the command line and the answers is only tested. That includes using the files that you
  name, splitting the input however it arrives, never counting half a line as another option, and
  that every accepted option can be given as an answer.
- So are the exit codes and all the text that you see, and that those parts don't crash. That
  includes each option having its own percentage, range and bar, in the proved order, the warning on
  a screen that's too close to call, each line being printed at once, and that a warning never
  quotes a line. Rows are compared with a plain model for classes of 20 to 40, and the percentages
  and ranges are checked for classes of up to 10,000.
- So are telling a screen from another file at the start, which answers touch it, and that whoever
  reads it sees a whole one, even after a kill.
- The tests check that raising `--max-counts` repeats the rows from before it gave up, that a real
  class gets some displays, and when the first comes.
- They also check that with the default limits, two options with 1,000 answers, four with 100 and
  five with 40 each finish within ten seconds, without giving up. So do those last two and two
  options with 10,000, live with a screen, ranked or not.

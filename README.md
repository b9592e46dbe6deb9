# poll-protect

In a small lecture, watching a poll move from 40 to 45 percent can reveal how one student voted.
This command reads a poll's answers in order, and chooses how coarsely and how often to show the
percentages, so that someone who only watches can't be certain of anybody's answer.

## Running it
`stet build` writes the program to tmp/main. Give it exactly the options that a voter could choose,
and the answers, one on each line, in a file or on standard input.

    $ printf '%s\n' yes no yes yes no yes no no yes yes no yes yes | tmp/main --options yes,no
    answers  step  yes         no          reason
          1                                withheld: even a step of 50 could reveal answer 1
          2                                withheld: even a step of 50 could reveal answer 2
          3                                withheld: even a step of 50 could reveal answer 3
          4                                withheld: even a step of 50 could reveal answer 4
          5    50   50% (2-3)   50% (2-3)  coarsened: a step of 25 could reveal answer 5
          6    50   50% (2-4)   50% (2-4)  coarsened: a step of 25 could reveal answer 6
          7    50   50% (2-5)   50% (2-5)  coarsened: a step of 25 could reveal answer 7
          8                                withheld: even a step of 50 could reveal answer 8
          9    25   50% (4-5)   50% (4-5)  coarsened: a step of 20 could reveal answer 9
         10    25   50% (4-6)   50% (4-6)  coarsened: a step of 20 could reveal answer 10
         11    20   60% (6-7)   40% (4-5)  coarsened: a step of 10 could reveal answer 11
         12    20   60% (6-8)   40% (4-6)  coarsened: a step of 10 could reveal answer 12
         13                                withheld: a step of 25 could reveal answer 13, and coarser is too vague

    7 displays for 13 answers. The last one counts 12 of them.

Each row is the update after one more answer. Its percentages are multiples of its step, and in
brackets are the numbers of votes that could lie behind them, given all the displays so far. When an
update is withheld, leave the previous display up. Don't publish the exact result at the end, since
that could undo the protection. So could changing the options or limits during a poll, though it's
safe to raise `--max-counts`.

| Option | What it does |
|-|-|
| `--finest N`, `--coarsest N` | Limit the step, which is 1, 2, 4, 5, 10, 20, 25 or 50 points. |
| `--batch N` | Wait for at least N new answers before each display. |
| `--max-counts N` | Give up, and withhold the rest, when there are more possible counts than this. |

It exits with 1 for a line that isn't an option, with 2 for a wrong command line, unreadable input
or output that can't be written, and with 3 if it gave up.

The work grows fast with the number of options. With the default limits, four options and 1,000
answers take under a second, six options and 100 answers up to about ten seconds, and ten options
gave up after about 30 answers. Limits that make the displays rarer or coarser add a lot of work.
Six options with `--batch 60` gave up before the first display, and so did four with `--batch 400`,
after nine minutes and with 1.2 GB in use.

## How it decides
It keeps every tally that fits the displays so far. After each answer it tries the steps from fine
to coarse, and takes the first at which no display that could now appear would make anyone's answer
certain. It doesn't look at the real answers to choose, or a delay would itself give them away. So a
reason says what a step *could* reveal, and not what it would have in your class.

It guards against certainty alone, and only against someone who knows nobody's answer. A voter knows
their own, and that can be enough to work out other people's (see "Where the proofs stop"). NOTES.md
lists the assumptions.

## What's proved
These hold for the updates that `publish` in src/publisher.stet returns, for any answers and limits:
- A display's percentages total 100, and each is less than one step from the true share of the
  answers so far.
- An option with more votes is never shown below one with fewer.
- For each voter, there's another way that the class could have answered, in which that voter chose
  differently, and which gets exactly the same updates: the same displays, steps, ranges, delays and
  reasons. So neither two displays in a row, nor all the updates together, determine an answer for
  someone who knows no answers.
- A range of votes runs from the fewest to the most that its option has, over all the ways of
  answering that fit the displays so far.
- An update is shown at the finest step from `--finest` to `--coarsest` that couldn't reveal an
  answer. It's withheld only if there are fewer new answers than `--batch`, if each of those steps
  could reveal an answer or is too vague, or if it has given up. It's never shown in those cases.
- "Too vague" falls exactly where NOTES.md says, and it gives up exactly when the possible counts
  first pass `--max-counts`.
- Every reason is true. If it says that a step could reveal an answer, then some display with that
  step could have appeared, and would have made that answer certain.
- Running again with more answers at the end repeats the earlier updates.
- `publish` finishes and doesn't crash, unless it runs out of memory.

Of `run` in src/main.stet, it's proved that the lecturer's options, lines and limits are passed on
as they were given, and that a report is laid out from the options and those updates alone. A
mistake in the options or the answers prints nothing on standard output.

## Where the proofs stop
- **They don't protect anyone from a student who has voted.** They're about a watcher who knows
  nobody's answer, and one student's own answer can be enough, with no help from the others:

      $ printf '%s\n' no yes yes yes yes | tmp/main --options yes,no
      ...
            5    50  100% (4-5)    0% (0-1)  coarsened: a step of 25 could reveal answer 5

  At most one person said no. The first voter did, and so knows that the other four all said yes.
  This is the usual case: in most random classes of 20 to 40, some student could be certain of a
  classmate's answer. Students who pool their answers can learn more still.
- They assume that every option could really have been chosen. If you list one that the class knows
  wasn't on offer, the displays can make answers certain.
- They rule out certainty about one answer, and not a good guess. A display of 100% makes each
  answer likely. An option can also be ruled out for a voter, as long as two are left.
- They cover one report. Running the same poll with other options or limits often makes an answer
  certain, for someone who sees displays from both runs.
- They say nothing about how long a run takes, or how much memory it needs.

## What's only tested
- Reading the answers and the command line, the wording and layout of the table, the exit codes, and
  that those parts don't crash. For classes of 20 to 40, each printed row is compared with a plain
  model's. test/run.sh checks the printed percentages and ranges for classes of up to 10,000.
- That every option which is accepted can be given as an answer.
- That raising `--max-counts` repeats the rows from before it gave up.
- That the rules leave something to show in a real class.

# poll-protect

In a small lecture, watching a poll move from 40 to 45 percent can reveal how one student voted.
This command reads a poll's answers in order, and chooses how coarsely and how often to show the
percentages, so that nobody can be certain of another's answer: neither someone who only watches,
nor a classmate who knows their own.

## Running it
`stet build` writes the program to tmp/main. Give it exactly the options that a voter could choose,
and the answers, one on each line, in a file or on standard input.

    $ printf '%s\n' yes no yes yes no yes no no yes yes no yes yes yes no | tmp/main --options yes,no
    answers  step  yes          no          reason
          1                                 withheld: even a step of 50 could reveal answer 1
          2                                 withheld: even a step of 50 could reveal answer 2
          3                                 withheld: even a step of 50 could reveal answer 3
          4                                 withheld: even a step of 50 could reveal answer 4
          5                                 withheld: even a step of 50 could reveal answer 5
          6                                 withheld: even a step of 50 could reveal answer 6
          7                                 withheld: even a step of 50 could reveal answer 7
          8                                 withheld: even a step of 50 could reveal answer 8
          9    50   50% (3-6)    50% (3-6)  coarsened: a step of 25 could reveal answer 9
         10    50   50% (3-7)    50% (3-7)  coarsened: a step of 25 could reveal answer 10
         11    50   50% (3-8)    50% (3-8)  coarsened: a step of 25 could reveal answer 11
         12                                 withheld: even a step of 50 could reveal answer 12
         13                                 withheld: even a step of 50 could reveal answer 13
         14    25   75% (9-11)   25% (3-5)  coarsened: a step of 20 could reveal answer 14
         15                                 withheld: a step of 25 could reveal answer 15, and coarser is too vague

    4 displays for 15 answers. The last one counts 14 of them.

Each row is the update after one more answer. Its percentages are multiples of its step, and in
brackets are the numbers of votes that could lie behind them, for someone who has seen all the
displays so far and knows no answers. When an update is withheld, leave the previous display up.
Don't publish the exact result at the end, since that could undo the protection. So could changing
the options, their order or the limits during a poll, which the program can't detect, though it's
safe to raise `--max-counts`.

| Option | What it does |
|-|-|
| `--finest N`, `--coarsest N` | Limit the step, which is 1, 2, 4, 5, 10, 20, 25 or 50 points. |
| `--batch N` | Wait for at least N new answers before each display. |
| `--max-counts N` | Give up, and withhold the rest, when there are more possible counts than this. |
| `--live` | Print each answer's line at once, and skip a line that isn't an option. |
| `--screen PATH` | With `--live`, keep the latest display in this file, for the projector. |
| `--ranked` | With `--live`, list the most popular option first, in each line and on the screen. |

If any option is the start of another, as "no" is of "not sure", a last line with no line break is
never an answer, whatever it says. Unless it's blank, it's treated like a line that isn't an option,
but the message says that it "has no line break and may be unfinished". Finishing that line is safe.

It exits with 1 for a line that isn't an option, with 2 for a wrong command line, unreadable input,
output that can't be written or a file that `--screen` won't replace, and with 3 if it gave up. With
`--live`, 2 stops it at once, and the others come at the end, where 3 outranks 1.

## A lecture, live
Say that whatever collects the answers adds each to the end of answers.txt. Before the poll opens,
follow that file:

    $ touch answers.txt
    $ tail -n +1 -f answers.txt | (trap '' INT; tmp/main --options yes,no --live --screen screen.txt)

`-n +1` starts from the first line, where a plain `tail -f` would start from the last ten. If you
give answers.txt as FILE, the program reads what's there, and ends. On the projector, show the
screen with something that opens it afresh each time, such as `watch -t -n 1 cat screen.txt`:

    Poll results
    Waiting for enough answers.

As the class answers, your own terminal gets a line for each. Here someone mistypes the tenth line:

    1: withheld: even a step of 50 could reveal answer 1
    ...
    8: withheld: even a step of 50 could reveal answer 8
    9: step 50, yes 50% (3-6), no 50% (3-6); coarsened: a step of 25 could reveal answer 9
    poll-protect: line 10 isn't one of the options, so it was skipped
    10: step 50, yes 50% (3-7), no 50% (3-7); coarsened: a step of 25 could reveal answer 10
    ...
    14: step 25, yes 75% (9-11), no 25% (3-5); coarsened: a step of 20 could reveal answer 14
    15: withheld: a step of 25 could reveal answer 15, and coarser is too vague

Each display replaces the screen, and stays there until the next. A withheld answer changes just the
last line, which then says how many answers there are in all, not counting skipped lines:

    Poll results
    yes   75% ###############
    no    25% #####
    From the first 14 of 15 answers, rounded in steps of 25%.

Once the voting has closed, press Ctrl-C. Thanks to the `trap`, that stops only `tail`, so the input
ends and the summary is printed. The last display stays up.

    4 displays for 15 answers. The last one counts 14 of them.

**Two differing sequences can reveal an answer,** to someone who sees displays from both. So:
- **A restart must replay every answer from the first,** in the same order, with the same options
  and limits. The command above does that. The screen goes back to waiting, and then runs through
  the same displays. If it gave up, you may raise `--max-counts`.
- **The options' order mustn't change either.** `--options a,b` and `--options b,a` round a tie
  differently, so they can give two sequences for the same answers.
- **A skipped line may be deleted, but never corrected.** A corrected line would be a new answer in
  the middle of the sequence. Stop the program before you edit the file, or `tail` may lose its
  place or send the answers twice.
- **It's safe to finish a last line that "may be unfinished",** and run again. It was never counted,
  so it just adds an answer at the end.

**`--screen` only replaces a screen,** since any other file might hold your answers.
- At the start, an existing file's first line has to be "Poll results", and its last has to be
  "Waiting for enough answers." or begin "From the first ". No line below the first may be one of
  the options. For any other file, even an empty one, it says that the file isn't a screen, and
  exits with 2.
- Before each later replacement, the file has to be missing, or hold exactly what this run last put
  there. Otherwise it says that the file has changed, leaves it alone, and exits with 2 without
  printing that answer's line.
- Looking and replacing are two steps, so **a write that comes between them can be missed,** and
  lost.

## The most popular answer first
With `--ranked`, each display is a league table, ranked afresh. Nothing changes but the order and
the warning below, so a restart may add or drop it. With `--options red,green,blue`, a line and its
screen might be:

    31: step 10, blue 50% (14-17), red 30% (8-11), green 20% (5-8); coarsened: a step of 5 could reveal answer 31

    Poll results
    blue    50% ##########
    red     30% ######
    green   20% ####
    From the first 31 answers, rounded in steps of 10%.

**If the top two have the same percentage, the first may not be winning.** Ordering equal percentages
by their votes would give answers away: if yes overtook no while both stayed at 50%, the class would
know that the newest answer was yes. So they keep their `--options` order, unless their ranges
already tell them apart, as in `no 50% (7-9), yes 50% (3-5)`. An option that moves up for that reason
may pass others with the same percentage on the way. Equal percentages are common at the coarse steps
of a small class, and can hide a wide gap, such as 7 votes against 27. NOTES.md has the exact rule.

So whenever two options have the same percentage, even 0%, and their ranges share a number, a ranked
screen has one more line. Without that line, it's in the order of the real votes that it counts.

    Poll results
    b   50% ##########
    c   50% ##########
    a    0%
    Equal percentages may be in the wrong order.
    From the first 40 answers, rounded in steps of 50%.

## How long you'll wait
With the default limits, **the first display comes at answer 9 with two options, and at answer 7
with three to ten,** whatever the answers are. Its step is 50. With `--coarsest 25` it comes at
answer 17 with two options, and at 13 with three or four. A class of 40 typically gets 17 displays
with two options, and 6 to 8 with three to five.

The poll's end gets no special display, so **more than the last few answers can go uncounted.** With
four options, one class of 40 ends on "From the first 17 of 40 answers", with its runner-up at 0%.

The work grows fast with the number of options. These times were measured with the default limits.
Each that finished is the slowest of several random, lopsided and unanimous classes.

| Options | Answers | Time |
|-:|-:|-|
| 2 | 1,000 | 0.01 s |
| 2 | 10,000 | 0.2 s |
| 4 | 100 | 0.4 s |
| 4 | 1,000 | 4 s |
| 5 | 40 | 0.4 s |
| 5 | 200 | 54 s |
| 6 | 40 | 4 s |
| 6 | 100 | gave up at answer 88, after 142 s and with 1.6 GB in use |
| 10 | 40 | gave up at answer 25, after 33 s |

`--live` takes about as long. With a screen, which is saved after each answer, two options with
10,000 answers took under three seconds, with or without `--ranked`.

Limits that make the displays rarer or coarser add a lot of work. Six options with `--batch 60` gave
up before the first display, after 73 s, and so did four with `--batch 400`, after nine minutes and
with 2 GB in use.

## How it decides
It keeps every tally that fits the displays so far, and what could be worked out from each: by an
outsider, and by each voter, for each answer that they could have given. After each answer it tries
the steps from fine to coarse, and takes the first at which no display that could now appear would
make one person certain of another's answer. It doesn't look at the real answers to choose, or a
delay would itself give them away. So a reason says what a step *could* reveal, and not what it
would have in your class. If that's several answers, it names the highest-numbered, which isn't
always the newest.

It guards against certainty alone, so a good guess is allowed. Students who pool their answers are
outside the promise (see "Where the proofs stop"). NOTES.md lists the assumptions.

## What's proved
The proofs are about the *updates*: the display or the delay that's chosen after each answer, with
its reason. **Reading the answers, and turning an update into the text that you see, are only
tested.** So it's proved that a display's percentages total 100, but only tested that they're printed
correctly, each beside its own option.

For any answers and limits (`publish` in src/publisher.stet):
- A display's percentages total 100, and each is less than one step from the true share of the
  answers that it counts.
- An option with more votes never has a lower percentage than one with fewer.
- Someone who knows no answers can't be certain of any, even from all the updates together. For each
  voter, the class could have answered in a way in which that voter chose differently, and got
  exactly the same displays, steps, ranges, delays and reasons.
- Nor can a classmate who knows only their own answer be certain of another's, whether they voted
  before or after.
- A range of votes runs from the fewest to the most that its option has, over all the ways of
  answering that fit the displays so far.
- An update is shown at the finest step from `--finest` to `--coarsest` that couldn't reveal an
  answer, to an outsider or to one classmate. It's withheld exactly when there are fewer new answers
  than `--batch`, each of those steps could reveal an answer or is too vague, or it has given up.
- A step is "too vague" exactly when it's coarser than the display that's up could now be wrong by.
  That's the display's step, plus the share of the voters who came after it.
- It gives up exactly when the possible tallies, times the number of options, first pass
  `--max-counts`.
- Every reason is true. If it says that a step could reveal an answer, then some display with that
  step could have appeared, and would have made that answer certain to an outsider, or to a
  classmate with one of the answers that they could have given. No later answer was at such a risk.
- Running again with more answers at the end repeats the earlier updates.
- Choosing the updates finishes and doesn't crash, unless it runs out of memory.

For the table (`run` in src/main.stet):
- It uses your options and limits, and is made from the options and those updates alone. So it gives
  away no more than they do.
- If it refuses the options or an answer, it prints nothing on standard output.

For a live poll, ranked or not (`run_live` in src/main.stet, and `follow` in src/live.stet):
- It uses your options and limits, and its updates are the table's for the answers that it accepted.
- Whenever it waits for input, it has printed one line for each of those answers, in order. Nothing
  else goes to standard output but the summary, once the input ends.
- Before each line is printed, and whenever it waits for input, the last thing that it put on the
  screen is made from the latest display and the number of answers so far, or is the waiting text if
  there's no display. It puts nothing else there.
- The lines and the screen are made from the options and the updates alone, so they too give away no
  more. That doesn't cover the warnings on standard error.
- It writes no file but the screen, and only after it has opened the input and checked that file.
- Before each later replacement, and after it last waited for input, it has found the file missing,
  or read back exactly what it last put there. The check at the start is only tested.

For the order of a display's options (`order` and `is_too_close_to_call` in src/ranking.stet):
- Each option is listed exactly once. Without `--ranked`, they're in their `--options` order.
- With it, no percentage is higher than the one before.
- Two options are ranked by their real votes, with a tie in `--options` order, unless they have the
  same percentage and their ranges overlap. Such a pair keeps its `--options` order, except where the
  later one has to get above a third option, whose range is wholly below its own.
- A display is taken to be in doubt exactly when it has such a pair. In any other, no option is
  ranked above one with more votes. That a ranked screen in doubt has the warning is only tested.

## Where the proofs stop
- **They don't protect anyone from students who pool their answers,** or from one who has learned a
  classmate's some other way. After no, no and seven yeses, the display is 100% (7-9) to 0% (0-2).
  If the first two compare their answers, they know the other seven.
- **They assume that each student answers once,** which the program can't check. One who answers
  twice knows as much as two who pool their answers.
- They assume that every option could really have been chosen. If you list one that the class knows
  wasn't on offer, the displays can make answers certain.
- They rule out certainty about one answer, and not a good guess. A display of 100% makes each
  answer likely. An option can also be ruled out for a voter, as long as two are left.
- They cover one report. Running the same poll with other options or limits, or with the options in
  another order, often makes an answer certain, for someone who sees displays from both runs.
- They don't cover a write to the screen's path between the program's look and its replacement.
- They say nothing about how long a run takes, or how much memory it needs.

## What's only tested
- Reading the answers and the command line, the wording and layout of the table, the exit codes, and
  that those parts don't crash. For classes of 20 to 40, each printed row is compared with a plain
  model's. test/run.sh and slow/run.sh check the printed percentages and ranges for classes of up to
  10,000.
- That with the default limits, two options with 1,000 answers, four with 100 and five with 40 each
  finish within ten seconds, without giving up. So do those last two and two options with 10,000,
  live with a screen, ranked or not.
- In a live poll: that it uses the FILE and the `--screen` that you name, splitting the input into
  lines however it arrives, telling which are answers, that each line is printed at once, the text of
  the lines and the screen, and the warnings, which never quote a line.
- That a line and its screen both list the options in the proved order, each with its own
  percentage, range and bar.
- Telling a screen from another file at the start, which answers touch it, and that a reader sees a
  whole one, even after a kill. That isn't promised after a power cut.
- That a half-written last line is never counted as another option, wherever it's cut.
- That every option which is accepted can be given as an answer.
- That raising `--max-counts` repeats the rows from before it gave up.
- That the rules leave something to show in a real class, and when the first display comes.

# Notes

## Open questions
- **Should an answer be protected from the other voters?** Today it isn't, so rules 3 and 4 hold
  only against someone who knows nobody's answer. One student's own answer can be enough: after no,
  yes, yes, yes, yes the display is 100% (4-5) to 0% (0-1), so the first voter knows the other four
  answers. It isn't rare: in 75% to 97% of random classes of 20 to 40, with two to four options,
  some student who knew the order of voting could be certain of a classmate's answer. The
  alternative is to count a step as safe only if it's also safe from each single voter. In a trial
  with two options and 40 answers, that typically moved the first display from answer 5 to 9, gave
  15 displays in place of 21, and ended at a step of 10 in place of 5.
- **Should it stop a lecturer from changing the options or limits during a poll?** Today each run
  stands alone, and only README.md warns against that. Seeing the displays for both `--batch 1` and
  `--batch 3` made an answer certain in 40% to 70% of those classes. Preventing it would take a file
  that records each poll's settings.
- **Is it right to be stricter than "no two consecutive displays"?** Read literally, that allows
  showing an update whenever the real answers happen to be safe. But then the delay is the leak: if
  the display waits at A, A, A and moves at the fourth answer, the fourth wasn't A. A third display
  can also settle what two left open. So an update is shown only if every display that could have
  stood in its place is safe too, given all the displays before it. This costs precision: a class of
  40 usually sees steps of 5 to 25 points.
- **What does the audience know?** The spec doesn't say. We assume that it knows the options, how
  this program works, and who had answered at each display, in what order. We assume that it knows
  nobody's answer, which isn't true of a student who has voted, or of several who pool theirs.
- **How much doubt is "too little"?** We take the spec's own test, certainty. Two possible answers
  are enough, however unlikely one of them is. In about a third of random classes with two options,
  some voter has the same answer in 90% of the polls that fit the displays. The alternative is a
  limit on that share, at the cost of coarser displays.

## Rules that must always hold
1. The percentages on a display total 100.
2. Each percentage is within one display step of the true share of the answers that it counts.
3. Nobody can be certain of my answer from the displays, whether from two in a row or from all.
4. Nobody can be certain of my answer from when the display moved, how coarse it was, or the reason.
5. An update that can't meet those rules is withheld, and the lecturer is told why.
6. An option with more votes is never shown below one with fewer.

## Other rules
- Shares are rounded by largest remainder, and a tie goes to the option that's listed first. So two
  options with the same votes can be shown a step apart, and 0% doesn't mean that nobody chose it.
- A step isn't used if it's coarser than the display that's up could now be wrong by, which is that
  display's step plus the share of the voters who came after it. The reason then says "too vague".
- The poll's end gets no special display, so the last few answers may never be counted in one.
- An update never depends on a later answer. Running again on a longer file repeats the earlier
  rows. The protection covers one sequence, so the options and limits mustn't change during a poll.
  Only --max-counts may be raised, which repeats the rows from before it gave up.
- A reason numbers the answers from 1, in the order of the input, and never says what one was. Where
  a step could reveal several, it names the highest-numbered, which isn't always the newest.
- An answer has to match an option exactly, apart from the spaces around it. Blank lines are
  skipped. Any other line is an error, and then no displays are printed.
- A poll has at least two options. They can't be blank, repeated or contain a comma. A line of input
  has to be able to name each, so it's UTF-8, with no line break and no byte-order mark at its
  start.

# Notes

## Open questions
- **Should a file that starts and ends like a screen be refused if it has an answer in it?** The
  ticket only names the first and last lines. But an export headed "Poll results" can end with an
  answer or a note such as "From the first lecture". So under rule 9, a file is also refused if any
  line below its heading is one of this poll's options.

## Rules that must always hold
1. The percentages on a display total 100.
2. Each percentage is within one display step of the true share of the answers that it counts.
3. No classmate can be certain of my answer from their own answer and everything that's printed: the
   displays, ranges, steps, delays, reasons and the order of the options. Nor can a watcher who
   knows no answers. That's for all the displays together, and not just two in a row.
4. An update is coarsened or withheld only as far as that and the other rules here require.
5. An update that can't meet those rules is withheld, and the lecturer is told why.
6. An option with more votes never has a lower percentage than one with fewer.
7. Live updates are exactly those that the table gives for the accepted answers, however the input
   is split or timed.
8. After each answer, the screen holds the latest display, or the waiting text if there's none, and
   no other result. If the display leaves answers out, the screen says how many there are in all.
   Whoever reads it sees one whole screen, even if the program is killed.
9. A file that might hold my answers is never replaced.
10. Ranking only moves the options about, and may add the screen's warning. Each is listed exactly
    once, and every step, percentage, range, delay and reason is what it would be without --ranked.
11. The screen lists the options in the same order as its display's line. With --ranked, no bar is
    longer than the one above it.
12. Privacy (rule 3) outranks the order by votes, so the order uses only the percentages and ranges.
13. A ranked screen without the warning is in the order of the real votes that it counts.
14. The screen gives away nothing that the printed lines don't.

## Other rules
- The audience is taken to know the options, how this program works, and who had answered at each
  display, in what order. Each student also knows their own answer, and nobody else's.
- A step "could reveal" an answer if some display that could now appear at that step, with all those
  before it, would make that answer certain to a watcher who knows no answers, or to any one other
  voter. That voter may have voted before or after, however long ago. Every answer that they could
  have given counts, so the real answers play no part in choosing a step or a delay.
- Knowing your own answer reveals nothing, and two possible answers are always enough doubt.
- The ranges of votes, and the counts that --max-counts limits, are those that a watcher who knows
  no answers could work out.
- Shares are rounded by largest remainder, and a tie goes to the option that's listed first. So two
  options with the same votes can be shown a step apart, and 0% doesn't mean that nobody chose it.
- A step isn't used if it's coarser than the display that's up could now be wrong by, which is that
  display's step plus the share of the voters who came after it. The reason then says "too vague".
- The poll's end gets no special display, so the answers after the last display are never counted in
  one. That can be far more than the last few, and even most of the class.
- An update never depends on a later answer. Running again on a longer file repeats the earlier
  rows. The protection covers one sequence, so the options, their order and the limits mustn't
  change during a poll. Each run stands alone, and nothing records or checks them. Only --max-counts
  may be raised, which repeats the rows from before it gave up.
- A reason numbers the answers from 1, in the order of the input, and never says what one was. Where
  a step could reveal several, it names the highest-numbered, which isn't always the newest.
- An answer has to match an option exactly, apart from the spaces around it. Blank lines are
  skipped. Without --live, any other line is an error, and then no displays are printed. With it,
  that line is skipped too, and standard error gives its number, counting blank lines, but never its
  text.
- A poll has at least two options. They can't be blank, repeated or contain a comma. A line of input
  has to be able to name each, so it's UTF-8, with no line break and no byte-order mark at its
  start.
- With --live, a line is taken only once its line break arrives or the input ends. A FILE that's a
  plain file ends at the size that it had when it was opened.
- A line break is LF or CR LF, so a last line that ends in just a CR has none.
- With --live, a warning that can't be written to standard error stops it with 2, like any other
  failure to write.
- With --ranked, one option is ahead of another if its percentage is higher, or if that's the same
  and its whole range is above the other's. The options are placed in their --options order, each
  just above the first that it's ahead of, or else last. So it can pass a third with the same
  percentage on the way, even one with as many votes. Only that display's own line is used, though
  the earlier ones can, rarely, settle an order that its ranges leave open.
- From the first display on, each answer replaces the screen before its line is printed, even after
  giving up. Nothing else touches the screen, apart from the waiting text at the start.
- When a file is checked at the start, a byte-order mark and CR LF are allowed, as in the input, and
  a blank line at the end counts as its last. A folder, a pipe or a device isn't a screen, and nor
  is FILE itself, whatever it holds.
- A screen that has changed is only noticed when it's next due to be replaced. One that's missing
  is made again then.
- A wrong command line, or a FILE that can't be opened or is a folder, leaves the screen as it was.
- The screen isn't synced to the disk, so a power cut can damage it.
- A control character in an option is shown as U+FFFD in a live line and on the screen, as it is in
  the table.

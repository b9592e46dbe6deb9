# Notes

## Rules that must always hold
1. The percentages on a display total 100, and each is within one display step of the true share of
   the answers that it counts.
2. An option with more votes never has a lower percentage than one with fewer.
3. No classmate can be certain of my answer from their own answer and everything that's printed: the
   displays, ranges, steps, delays, reasons and the order of the options. Nor can a watcher who
   knows no answers. That's for all the displays together, and not just two in a row. The screen
   gives away nothing that the printed lines don't.
4. An update is coarsened or withheld only as far as the other rules require. One that can't meet
   them is withheld, and the lecturer is told why.
5. Live updates are exactly those that the table gives for the accepted answers, however the input
   is split or timed.
6. After each answer, the screen holds the latest display, with the options in the order of its
   line, or the waiting text if there's none. It holds no other result. If the display leaves
   answers out, the screen says how many there are in all. Whoever reads it sees one whole screen,
   even if the program is killed.
7. A file that might hold my answers is never replaced. So a file with an answer below its heading
   isn't a screen, however it starts and ends.
8. Ranking only moves the options about, listing each exactly once, and may add the screen's
   warning. Privacy outranks the order by votes, so the order uses only the percentages and ranges.
9. On a ranked screen, no bar is longer than the one above it. One without the warning is in the
   order of the real votes that it counts.

## Other rules
These are the rules that neither SPEC.md nor README.md gives.

- The audience is taken to know the options, how this program works, and who had answered at each
  display, in what order.
- The counts that --max-counts limits are those that a watcher who knows no answers could work out.
- Shares are rounded by largest remainder, and a tie goes to the option that's listed first. So two
  options with the same votes can be shown a step apart, and 0% doesn't mean that nobody chose it.
- A reason numbers the answers from 1, in the order of the input, and never says what one was.
- A poll has at least two options. They can't be blank, repeated or contain a comma. A line of input
  has to be able to name each, so it's UTF-8, with no line break and no byte-order mark at its
  start.
- A control character in an option is shown as U+FFFD.
- An answer has to match an option exactly, apart from the spaces around it. Blank lines are
  skipped, but they count towards the line number in a message.
- The input may start with a byte-order mark. A line break is LF or CR LF, so a last line that ends
  in just a CR has none.
- With --live, a line is taken only once its line break arrives or the input ends. A FILE that's a
  plain file ends at the size that it had when it was opened.
- With --live, a warning that can't be written to standard error stops the program with 2.
- With --ranked, one option is ahead of another if its percentage is higher, or if that's the same
  and its whole range is above the other's. The options are placed in their --options order, each
  just above the first that it's ahead of, or else last. So it can pass a third with the same
  percentage on the way, even one with as many votes. Only that display's own line is used, though
  the earlier ones can, rarely, settle an order that its ranges leave open.
- The waiting text goes up at the start, unless the command line is wrong, or FILE can't be opened
  or is a folder. From the first display on, each answer replaces the screen, even after giving up.
  Nothing else touches it, so a screen that has changed is only noticed then, and a missing one is
  only made again then.
- An old screen may have a byte-order mark and CR LF, and a blank line at its end counts as its
  last. A folder, a pipe or a device isn't a screen, and nor is FILE itself, whatever it holds.

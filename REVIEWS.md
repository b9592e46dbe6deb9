# Reviews

## 2027-01-07, after --ranked (dc389b3)
**I found no bug.** The cases further down could hurt a user, but README.md, NOTES.md or a ticket
allows each, so they're for the owner to decide.

### What I tried
- About 3,500 random classes, with two to five options and mixed limits, against a checker of my
  own. The rounding, ranges, ranked order and last screen all matched, and no classmate could be
  certain of another's answer.
- Input that's split inside a line or a byte-order mark, CR and CR LF, UTF-16, two files joined, a
  300 MB line, wide and control characters, closed and full streams, and its own output.
- A screen that's a link, a device, the input or the output, one replaced while in use, 40 kills,
  and the README's lecture up to Ctrl-C.
- The promised sizes with random, sorted, alternating and unanimous answers, and when the first
  display comes. With the default limits, each took under 2 s.

### For the owner to decide
Worst first. Each letter in a string such as `abba` is one line of input.

1. **One slip in the README's command erases the answers.** Run `touch answers.txt`, and then
   `tail -n +1 -f answers.txt | tmp/main --options yes,no --live --screen answers.txt`. Add the
   README's 15 answers. It accepts the empty file as a screen, and the displays then overwrite them,
   so none is left for a restart (6 tries of 6). It warns only of two skipped lines. The file is
   checked once, so notes saved to the screen's path during a poll are overwritten too. Should it
   stop when the file no longer holds what it last wrote?
2. **With --ranked, a clear loser can be on top,** and the screen doesn't say that the order is in
   doubt. With `--options a,b,c`, `cbcbccbcacbcccccccccacccbbcbcccaaaccccac` ends with b (7 votes)
   above c (27), both at 50%. In my random classes of 40, the top option had fewer votes than
   another in 13% of displays with two options, 19% with three, 25% with four and 36% with five.
   The open question in NOTES.md rightly says that ordering by votes would give answers away. Should
   the screen mark equal percentages as too close to call?
3. **Two rarer orders differ from the ticket too.** Both have `--options a,b,c,d`, and follow the
   rule in NOTES.md.
   - `cdbbbccadddbdccbdcccbcddcbcdadbbbba` ends with c, d, a, b, all at 25%. So b ties c for the
     most votes (11), and is listed before it in `--options`, but comes last, below a (3).
   - `daadbaadacaddadaacba` ends with b (2 votes) above d (6), though the displays so far already
     prove that d has more. That was under 0.3% of displays.
4. **A student who answers twice can learn another's answer,** just as two who pool theirs can.
   With `--options a,b` and `abbbbbbbabba`, whoever gave answers 10 and 11 is certain of answer 12.
   Some two neighbouring answers gave a third away in 55 of 300 classes. README.md named pooling,
   but not answering twice, which the program can't detect.
5. **Large batches and coarse steps can take minutes, with nothing to show.** Five options, 100
   answers and `--batch 100` took 152 s and 2 GB, and gave up at answer 97. Every earlier line only
   said "waiting for a full batch". Four options, 300 answers and `--finest 50` took 66 s. Two
   options with 10,000 answers, live, miss the promised ten seconds with `--batch 10000` (14 s), and
   just reach them with `--finest 50`. Is that promise meant for every limit?
6. **The other gaps that README.md names are real.** These have `--options a,b` unless they say
   otherwise.
   - Two runs: `bbbabaaabaaabbabb`, with and without `--batch 3`, gives away answers 16 and 17.
   - Announcing the exact result: after `bbaaaaabaaaa`, that gives away answers 10 to 12.
   - Options that weren't on offer: `aaaabaaaabbb` with `--options a,b,c,d` gives away answer 11,
     if the class knows that only a and b could be chosen.
   - A good guess: after 19 a's and a b, answer 19 is a in 90% of the classes that fit.
   - Ruling an option out: `acccbacabbbaccc` with `--options a,b,c` shows that none of the last
     four chose b.

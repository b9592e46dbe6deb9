# Reviews

## 2027-01-07, after --ranked (dc389b3)
**I found no bug.** The cases further down could hurt a user, but README.md, NOTES.md or a ticket
allows each, so they're for the owner to decide.

### What I tried
- About 3,500 random classes, with two to five options and mixed limits, against a checker of my
  own. The rounding, ranges, ranked order and last screen all matched, and no classmate could be
  certain of another's answer.
- Input that's split inside a line or a byte-order mark, CR and CR LF, UTF-16, two files joined, a
  300 MB line, wide and control characters, closed and full streams, and its own output.
- A screen that's a link, a device, the input or the output, one replaced while in use, 40 kills,
  and the README's lecture up to Ctrl-C.
- The promised sizes with random, sorted, alternating and unanimous answers, and when the first
  display comes. With the default limits, each took under 2 s.

### For the owner to decide
Worst first. Each letter in a string such as `abba` is one line of input.

1. **One slip in the README's command erases the answers.** Run `touch answers.txt`, and then
   `tail -n +1 -f answers.txt | tmp/main --options yes,no --live --screen answers.txt`. Add the
   README's 15 answers. It accepts the empty file as a screen, and the displays then overwrite them,
   so none is left for a restart (6 tries of 6). It warns only of two skipped lines. The file is
   checked once, so notes saved to the screen's path during a poll are overwritten too. Should it
   stop when the file no longer holds what it last wrote?
2. **With --ranked, a clear loser can be on top,** and the screen doesn't say that the order is in
   doubt. With `--options a,b,c`, `cbcbccbcacbcccccccccacccbbcbcccaaaccccac` ends with b (7 votes)
   above c (27), both at 50%. In my random classes of 40, the top option had fewer votes than
   another in 13% of displays with two options, 19% with three, 25% with four and 36% with five.
   The open question in NOTES.md rightly says that ordering by votes would give answers away. Should
   the screen mark equal percentages as too close to call?
3. **Two rarer orders differ from the ticket too.** Both have `--options a,b,c,d`, and follow the
   rule in NOTES.md.
   - `cdbbbccadddbdccbdcccbcddcbcdadbbbba` ends with c, d, a, b, all at 25%. So b ties c for the
     most votes (11), and is listed before it in `--options`, but comes last, below a (3).
   - `daadbaadacaddadaacba` ends with b (2 votes) above d (6), though the displays so far already
     prove that d has more. That was under 0.3% of displays.
4. **A student who answers twice can learn another's answer,** just as two who pool theirs can.
   With `--options a,b` and `abbbbbbbabba`, whoever gave answers 10 and 11 is certain of answer 12.
   Some two neighbouring answers gave a third away in 55 of 300 classes. README.md named pooling,
   but not answering twice, which the program can't detect.
5. **Large batches and coarse steps can take minutes, with nothing to show.** Five options, 100
   answers and `--batch 100` took 152 s and 2 GB, and gave up at answer 97. Every earlier line only
   said "waiting for a full batch". Four options, 300 answers and `--finest 50` took 66 s. Two
   options with 10,000 answers, live, miss the promised ten seconds with `--batch 10000` (14 s), and
   just reach them with `--finest 50`. Is that promise meant for every limit?
6. **The other gaps that README.md names are real.** These have `--options a,b` unless they say
   otherwise.
   - Two runs: `bbbabaaabaaabbabb`, with and without `--batch 3`, gives away answers 16 and 17.
   - Announcing the exact result: after `bbaaaaabaaaa`, that gives away answers 10 to 12.
   - Options that weren't on offer: `aaaabaaaabbb` with `--options a,b,c,d` gives away answer 11,
     if the class knows that only a and b could be chosen.
   - A good guess: after 19 a's and a b, answer 19 is a in 90% of the classes that fit.
   - Ruling an option out: `acccbacabbbaccc` with `--options a,b,c` shows that none of the last
     four chose b.

## 2027-01-07, a second look (9eff8e5)
**I found no bug.** I looked where the review above didn't. As there, README.md, NOTES.md or a ticket
allows each of the cases further down, so they're for the owner to decide.

### What I tried
- Odd command lines: options that start with a dash, repeated flags, huge or malformed numbers, and
  up to 5,000 options. Screen paths that are dangling or looping links, 255 bytes long, not UTF-8,
  or in a folder that's removed during the poll.
- Input from a terminal, a socket, a named pipe with a late writer and a half-read file. Streams
  that are slow and non-blocking, and signals while it's idle or busy.
- 600 classes with mixed limits, and options that look like the output, such as `50%` and
  `withheld:`. The table matched the live lines, the percentages matched my own rounding, and each
  range held the true count.
- A search of about 2,500 classes for the slowest at four options with 100 answers, five with 40 and
  two with 1,000. None took a second. A like search for the longest wait between displays.
- Adding or dropping `--ranked` on a restart, which gave nothing away in 200 classes.

### For the owner to decide
Worst first, and numbered on from those above.

7. **The last screen can leave out much of the class.** With `--options a,b,c,d`,
   `ccaaccacccaabbccacbdbdcdbdbbbcbabdaccbbc` has no display after answer 17 of 40. The screen ends
   with b at 0%, though b came second, with 12 votes. It does say "From the first 17 answers", but
   not of how many. I found that class by searching. In random classes of 40, ten or more answers
   were never counted in 40 of 200 with five options, and in 5 of 200 with four. NOTES.md says "the
   last few", and README.md doesn't warn of it. Should it?
8. **One answer that everyone knows can give away many,** as when the lecturer shows how to vote.
   With `--options a,b` and `abbbbbabb`, if the first answer is public, voter 7 is certain of the
   other seven. With one answer made public at random, someone was certain of another in 16 of 200
   classes of 30. README.md names learning a classmate's answer, but not a test vote.
9. **A slip in --options puts a false result on the projector.** Give `--options yes,No --live
   --screen screen.txt` the answers yes, no, no, ten times over. The screen says yes 100% and No 0%,
   where two thirds said no. Only the lecturer's terminal has the 20 warnings. Mending the slip then
   starts a second sequence. Should it hold the screen back when most lines are skipped?
10. **A second question can be mixed with the first.** In the README's lecture, add 30 yeses, empty
    answers.txt for the next question, and add 10 noes. The screen says yes 80%, and only `tail`
    mentions that the file was cut. README.md says to stop before editing the file, but has no steps
    for a second question. Also, two polls can be given one screen, and neither says so.
11. **More ways to get two sequences,** each of which tells an outsider an answer:
    - Listing the same options in another order on a restart. `aabbbbbbbbbabb`, with `--options a,b`
      and then `b,a`, gives away answer 13. That happened in 54 of 200 classes of 30. README.md asks
      for "the same options", which a lecturer may not take to cover their order.
    - Correcting a skipped line, as README.md warns. With `--options a,b`, `aaaaaaabbbaa` with its
      fourth line mistyped, and then corrected, gives away answers 4 and 10.
    - Reading a FILE whose last line is half written. With `--options 'yes,no,not sure'`, give yes,
      yes, no, no, not sure, not sure, and the `no` of a third "not sure". Display 7 has no at 50%,
      and a rerun on the whole line has it at 0%. Nothing warns of the missing line break.
12. **A low --coarsest can take minutes too** (see 5). With `--options a,b,c,d --coarsest 1 --live`,
    `abcdb` 50 times over took 244 s. Every line N only said "even a step of 1 could reveal answer
    N", as it would for any 250 answers. Five options, 100 answers and `--coarsest 2` had used 2 GB
    when I stopped it at 200 s. README.md warns that rarer displays add work, but the ticket on
    classmates asked that checking take "no longer than it has to".
13. **Answers under the heading "Poll results" are taken for a screen.** With that line and then 15
    answers in export.txt, `--options yes,no --live --screen export.txt < export.txt` replaces them
    with a display. The ticket allows it, and only a file that's given as FILE is protected.
14. **A good guess can be very good** (see 6). In random yes/no classes of 40, the most exposed
    answer was typically the same in 82% of the classes that fit the displays, and at worst in 93%.
    In classes of 100, it was 85%, and at worst 97%.

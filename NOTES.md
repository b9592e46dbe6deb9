# Notes

## Open questions
- **Is it right to be stricter than "no two consecutive displays"?** Read literally, that allows
  showing an update whenever the real answers happen to be safe. But then the delay is the leak: if
  the display waits at A, A, A and moves at the fourth answer, the fourth wasn't A. A third display
  can also settle what two left open. So an update is shown only if every display that could have
  stood in its place is safe too, given all the displays before it. This costs precision: a class of
  40 usually sees steps of 5 to 25 points.
- **What does the audience know?** The spec doesn't say. We assume that it knows the options, how
  this program works, and who had answered at each display, in what order. We assume that it knows
  nobody's answer, so students who pool their own answers aren't defended against.
- **How much doubt is "too little"?** We take the spec's own test, certainty. Two possible answers
  are enough, however unlikely one of them is.

## Rules that must always hold
1. The percentages on a display total 100.
2. Each percentage is within one display step of the true share of the answers that it counts.
3. Nobody can be certain of my answer from the displays, whether from two in a row or from all.
4. Nobody can be certain of my answer from when the display moved, how coarse it was, or the reason.
5. An update that can't meet those rules is withheld, and the lecturer is told why.
6. An option with more votes is never shown below one with fewer.

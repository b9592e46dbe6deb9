// What the program should print and put on the screen. It uses none of the program's code, so a
// slip in the wording there can't change it here too.

pub const waiting = "Poll results\nWaiting for enough answers.\n"

pub const order_warning = "Equal percentages may be in the wrong order.\n"

pub const gave_up = "poll-protect: gave up checking. Raise --max-counts, and change nothing else\n"

// A live poll's warnings about these lines of input.
pub fn skipped(line_numbers: [Int]) -> Text {
  line_numbers
    .map(number => "poll-protect: line {number} isn't one of the options, so it was skipped\n")
    .join("")
}

// The live line for a display, such as "step 50, a 50% (3-6), b 50% (3-6)", that was coarsened
// because the `finer` step could reveal its own answer.
pub fn coarsened(number: Int, display: Str, finer: Int) -> Text {
  "{number}: {display}; coarsened: a step of {finer} could reveal answer {number}\n"
}

// The live lines for answers `first` to `last`, which are withheld because even the coarsest step
// could reveal them.
pub fn unsafe(first: Int, last: Int, step: Int) -> Text {
  withheld(first, last, number => "even a step of {step} could reveal answer {number}")
}

// The same, where this step could reveal them, or an earlier answer, and a coarser one is too
// vague.
pub fn vague(first: Int, last: Int, step: Int, at_risk: Int? = none) -> Text {
  withheld(first, last, number => {
    "a step of {step} could reveal answer {at_risk else number}, and coarser is too vague"
  })
}

pub fn small_batch(first: Int, last: Int) -> Text {
  withheld(first, last, _ => "waiting for a full batch of new answers")
}

pub fn too_many_counts(first: Int, last: Int) -> Text {
  withheld(first, last, _ => "there are too many possible counts to check")
}

fn withheld(first: Int, last: Int, reason: fn(Int) -> Text) -> Text {
  var lines = ""
  for number in first..=last { lines.add("{number}: withheld: {reason(number)}\n") }
  lines
}

// The shares in a display's live line, such as "not sure 50% (3-6)".
pub fn shares_in(line: Str) -> List<Text> {
  parts = line.cut(';').0.split_text(", ").list()
  parts[1..].map(share => "{share}")
}

// The screen that goes with these live lines, one for each answer so far.
pub fn screen_after(printed: Str, is_ranked: Bool) -> Text {
  line = printed.lines().last_where(line => line.contains(": step ")) else return waiting
  (counted, some(step)) = line.cut(',').0.cut_text(": step ") else panic("the line has a step")
  shares = shares_in(line).map(read_share)
  width = shares.map(share => share.label.char_count()).max() else panic("a poll has options")
  var text = "Poll results\n"
  for share in shares {
    percent = "{share.percent}%".pad_start(4)
    bar = "#".repeat(share.percent / 5)
    text.add("{share.label.pad_end(width)}  {percent} {bar}".trim_end() + "\n")
  }

  if is_ranked and has_tie(shares) { text.add(order_warning) }
  total = printed.lines().size
  of_total = if counted == "{total}" { "" } else { " of {total}" }
  text + "From the first {counted}{of_total} answers, rounded in steps of {step}%.\n"
}

data Share { label: Text, percent: Int, fewest: Int, most: Int }

// The label mustn't have a digit in it.
fn read_share(share: Str) -> Share {
  numbers = share.split_in(ascii_set(" %(-)")).filter_map(word => word.to_int())
  label = share.cut('%').0.cut_last(' ').0
  Share { label, percent: numbers[0], fewest: numbers[1], most: numbers[numbers.size - 1] }
}

// Some count is in the ranges of two of these shares, at one percentage.
fn has_tie(shares: [Share]) -> Bool {
  var seen = Set<(Int, Int)>()
  for share in shares {
    for votes in share.fewest..=share.most {
      if seen.has((share.percent, votes)) { return true }
      seen.add((share.percent, votes))
    }
  }

  false
}

// What the program should print and put on the screen. It uses none of the program's code, so a
// slip in the wording there can't change it here too.

pub const waiting = "Poll results\nWaiting for enough answers.\n"

pub const order_warning = "Equal percentages may be in the wrong order.\n"

pub const gave_up = "poll-protect: gave up checking. Raise --max-counts, and change nothing else\n"

// A live poll's warnings about these lines of input.
pub fn skipped(line_numbers: [Int]) -> Text {
  line_numbers
    .map(number => "poll-protect: line {number} isn't one of the options, so it was skipped\n")
    .join("")
}

// The live line for a display, such as "step 50, a 50% (3-6), b 50% (3-6)", that was coarsened
// because the `finer` step could reveal its own answer.
pub fn coarsened(number: Int, display: Str, finer: Int) -> Text {
  "{number}: {display}; coarsened: a step of {finer} could reveal answer {number}\n"
}

// The live lines for answers `first` to `last`, which are withheld because even the coarsest step
// could reveal them.
pub fn unsafe(first: Int, last: Int, step: Int) -> Text {
  withheld(first, last, number => "even a step of {step} could reveal answer {number}")
}

// The same, where this step could reveal them, or an earlier answer, and a coarser one is too
// vague.
pub fn vague(first: Int, last: Int, step: Int, at_risk: Int? = none) -> Text {
  withheld(first, last, number => {
    "a step of {step} could reveal answer {at_risk else number}, and coarser is too vague"
  })
}

pub fn small_batch(first: Int, last: Int) -> Text {
  withheld(first, last, _ => "waiting for a full batch of new answers")
}

pub fn too_many_counts(first: Int, last: Int) -> Text {
  withheld(first, last, _ => "there are too many possible counts to check")
}

fn withheld(first: Int, last: Int, reason: fn(Int) -> Text) -> Text {
  var lines = ""
  for number in first..=last { lines.add("{number}: withheld: {reason(number)}\n") }
  lines
}

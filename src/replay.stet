// Rebuilds the audience from the displays alone. This is only used by claims and proofs, to show
// that the publisher's audience owes nothing to the real answers.
import ./audience { Audience }
import ./display { Display, Step }

// Of the voters whom the step could reveal, the one that a reason names. That depends on the order
// in which the audience lists its tallies, so it can only be said by running the same code.
pub spec fn named_voter(
  option_count: Size,
  screens: [Display?],
  max_counts: Int,
  step: Step,
) -> Size? {
  rebuilt = try audience_after(option_count, screens, max_counts)
  if rebuilt.is_waiting() { rebuilt.voter_at_risk(step) } else { none }
}

pub spec fn rebuilds(actual: Audience, screens: [Display?], max_counts: Int) -> Bool {
  audience_after(actual.option_count, screens, max_counts) is some(rebuilt)
    and identical(rebuilt, actual)
}

pub spec fn audience_after(option_count: Size, screens: [Display?], max_counts: Int) -> Audience? {
  if screens.size == 0 { return at_first(option_count) }

  earlier = try audience_after(option_count, screens[..screens.size - 1], max_counts)
  if earlier.voters >= Size.max_items() { return none }
  waiting = try with_voter(earlier, max_counts)
  shown = screens[screens.size - 1] else return waiting
  if waiting.is_waiting() { having_seen(waiting, shown) } else { none }
}

// A claim can't call a method that edits, so these return a changed copy. To a proof, an optional
// result is none if the call doesn't return.
pub fn at_first(option_count: Size) -> Audience? { Audience(option_count) }

pub fn with_voter(before: Audience, max_counts: Int) -> Audience? {
  proved require before.voters < Size.max_items()

  var after = copy before
  if after.add_voter(max_counts) { after } else { none }
}

pub fn having_seen(before: Audience, shown: Display) -> Audience? {
  proved require before.is_waiting()

  var after = copy before
  after.see(shown)
  after
}

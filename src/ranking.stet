// Chooses the order in which a display lists its options.
//
// It must not be given the real tally. If two options with the same percentage changed places when
// one overtook the other, that would reveal the answer that did it.
import ./audience { VoteRange }
import ./publisher { Update }

// Returns the numbers of the options, from the top. A withheld update lists none.
pub fn order(update: Update, is_ranked: Bool) -> List<Size> {
  :shown(shown, ranges, _) = update else return []
  if is_ranked { return rank(shown.percents, ranges) }
  List.filled_by(shown.percents.size, option => option)
}

// Puts the most votes first, as far as the percentages and the ranges show. This can't be a sort,
// since one range may overlap two others that don't overlap each other.
fn rank(percents: [Size], ranges: [VoteRange]) -> List<Size> {
  var ranked = List<Size>()
  for option in 0..percents.size {
    place = ranked.find_where(other => is_ahead(option, other, percents, ranges))
    ranked.insert(place else ranked.size, option)
  }

  ranked
}

fn is_ahead(option: Size, other: Size, percents: [Size], ranges: [VoteRange]) -> Bool {
  percents[option] > percents[other]
    or (percents[option] == percents[other] and ranges[option].fewest > ranges[other].most)
}

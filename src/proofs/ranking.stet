part of ranking

proof fn descends_by_votes(listed: [Int], votes: [Int], shown: Display, ranges: [VoteRange]) {
  require votes.sum() > 0, display.rounds_to(votes, shown), ranges.size == votes.size
  require every option, range in ranges { range.fewest <= votes[option] <= range.most }
  require lists_each_once(listed, votes.size), is_descending(listed, shown.percents, ranges)
  claim is_by_votes(listed, votes, shown.percents, ranges)

  prove every higher in 0..votes.size {
    every lower in 0..votes.size {
      if shown.percents[higher] > shown.percents[lower] {
        votes[higher] > votes[lower] or (votes[higher] == votes[lower] and higher < lower)
      }
    }
  } by {
    display.a_step_apart(shown.percents[lower], shown.percents[higher], shown.step, votes.sum())
  }
}

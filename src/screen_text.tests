import ./audience { VoteRange }
import ./display { Display }

test "a bar has a # for each full five points, and no line ends in a space" {
  expected = """
    Poll results
    yes        86% #################
    no          9% #
    not sure    4%
    x           1%
    y           0%
    From the first 1,204 answers, rounded in steps of 1%.

    """
  shown = Display { step: 1, percents: [86, 9, 4, 1, 0] }
  latest = LatestDisplay { shown, ranges: [], counted: 1204 }
  labels: List<Text> = ["yes", "no", "not sure", "x", "y"]
  expect format(labels, latest, 1204, is_ranked: false) == expected
  expect format(labels, latest, 12000, is_ranked: false)
    == expected.replace("1,204", "1,204 of 12,000")
}

test "options are padded to their width in a terminal" {
  expected = """
    Poll results
    はい  100% ####################
    si\u{301}      0%
    a\u{fffd}b     0%
    From the first 7 answers, rounded in steps of 50%.

    """
  shown = Display { step: 50, percents: [100, 0, 0] }
  latest = LatestDisplay { shown, ranges: [], counted: 7 }
  expect format(["はい", "si\u{301}", "a\tb"], latest, 7, is_ranked: false) == expected
}

test "only a ranked screen warns, and only if equal percentages' ranges share a number" {
  (fewest, is_ranked) = (each(5, 6), each(true, false))
  shown = Display { step: 50, percents: [50, 50] }
  ranges = [VoteRange { fewest: 3, most: 5 }, VoteRange { fewest: Size(fewest), most: 8 }]
  latest = LatestDisplay { shown, ranges, counted: 11 }
  expect format(["a", "b"], latest, 11, is_ranked).contains("wrong order")
    == (is_ranked and fewest == 5)
}

# Checks of the built program, $PROGRAM, for the scripts here and in slow/.

# Prints $2 answers that are drawn from the letters of $1.
answers() {
  awk -v letters="$1" -v count="$2" 'BEGIN {
    for (i = 0; i < count; i++) {
      seed = (seed * 75 + 74) % 65537
      print substr(letters, seed % length(letters) + 1, 1)
    }
  }'
}

# Checks the report for $2 answers drawn from $1, whose options are $3, against the true counts.
# Its last display has to count at least $4 of them. $5 is an optional limit in seconds.
check_class() {
  answers "$1" "$2" > in
  timeout "${5:-0}" "$PROGRAM" --options "$3" in > out
  awk -v options="$3" -v count="$2" -v recent="$4" '
    function complain(problem) { print problem ": " $0; failed = 1 }
    BEGIN { option_count = split(options, label, ",") }
    NR == FNR { answer[NR] = $0; next }
    FNR == 1 || FNR > count + 1 { next }
    { votes[answer[$1]]++ }
    $2 == "withheld:" { next }
    {
      total = 0
      for (i = 1; i <= option_count; i++) {
        percent = $(2 * i + 1) + 0
        truth = votes[label[i]] + 0
        total += percent
        if ((percent * $1 - 100 * truth) ^ 2 >= ($2 * $1) ^ 2) complain("over a step from the truth")
        ends = split(substr($(2 * i + 2), 2), range, "-")
        if (truth < range[1] + 0 || truth > range[ends] + 0) complain("the true count is ruled out")
      }
      if (total != 100) complain("the total is " total)
      if ($1 >= recent) is_recent = 1
    }
    END {
      if (!is_recent) print "no display counts " recent " answers"
      exit failed || !is_recent
    }' in out
  check_ranges "$2" "$3"
}

# Checks that the ranges in the report for $1 answers, whose options are $2, are exactly those of
# the tallies that fit its displays. It doesn't read the answers.
check_ranges() {
  awk -v count="$1" -v options="$2" '
    function add_voter(  tally, votes, grown, chosen, next_tally, i) {
      for (tally in possible) {
        split(tally, votes, " ")
        for (chosen = 1; chosen <= option_count; chosen++) {
          next_tally = ""
          for (i = 1; i <= option_count; i++) next_tally = next_tally " " (votes[i] + (i == chosen))
          grown[next_tally]
        }
      }
      split("", possible)
      for (tally in grown) possible[tally]
    }

    # No option is owed a whole step more than another, or just a step more than a later one.
    function fits_row(votes,  owed, i, j) {
      for (i = 1; i <= option_count; i++) owed[i] = 100 * votes[i] - $(2 * i + 1) * $1
      for (i = 1; i <= option_count; i++)
        for (j = 1; j <= option_count; j++)
          if (owed[i] - owed[j] + (i < j) > $2 * $1) return 0
      return 1
    }

    BEGIN { option_count = split(options, label, ","); possible[""] }
    NR == 1 || NR > count + 1 { next }
    { add_voter() }
    $2 == "withheld:" { next }
    {
      for (i = 1; i <= option_count; i++) { fewest[i] = count; most[i] = 0 }
      for (tally in possible) {
        split(tally, votes, " ")
        if (!fits_row(votes)) { delete possible[tally]; continue }
        for (i = 1; i <= option_count; i++) {
          if (votes[i] < fewest[i]) fewest[i] = votes[i]
          if (votes[i] > most[i]) most[i] = votes[i]
        }
      }
      for (i = 1; i <= option_count; i++) {
        range = "(" fewest[i] (fewest[i] == most[i] ? "" : "-" most[i]) ")"
        if ($(2 * i + 2) != range) { print label[i] " should be " range ": " $0; exit 1 }
      }
    }' out
}

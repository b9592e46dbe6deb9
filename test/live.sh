#!/bin/sh
# Runs the built program, $PROGRAM, with --live, on real pipes and files. It starts in an empty
# folder.
set -eu
. "$(dirname "$0")/checks.sh"

# $2 answers drawn from $1, whose options are $3, have to finish within ten seconds, with the
# table's updates, and with its last display on the screen.
check_live() {
  answers "$1" "$2" > in
  cat in | timeout 10 "$PROGRAM" --options "$3" --live --screen screen > out
  "$PROGRAM" --options "$3" in | awk -v options="$3" -v count="$2" '
    BEGIN { option_count = split(options, label, ",") }
    NR == 1 { next }
    NR > count + 1 { print; next }
    $2 == "withheld:" { $1 = $1 ":"; print; next }
    {
      line = $1 ": step " $2
      for (i = 1; i <= option_count; i++) line = line ", " label[i] " " $(2 * i + 1) " " $(2 * i + 2)
      sub(/.*\) */, "")
      print line "; " $0
    }' | cmp - out
  total=$(sed -n 's/.* for \(.*\) answers\. The last one.*/\1/p' out)
  counted=$(sed -n 's/.*last one counts \(.*\) of them.$/\1/p' out)
  [ "$counted" = "$total" ] || counted="$counted of $total"
  grep -q "^From the first $counted answers," screen
  check_ranked "$3"
}

# With --ranked, the same answers have to finish as soon, and get the same lines but for the order of
# the options, which are $1. The percentages never rise, and the screen is in the last line's order.
check_ranked() {
  cat in | timeout 10 "$PROGRAM" --options "$1" --live --ranked --screen screen > ranked
  awk -F '[,;] ' -v options="$1" '
    BEGIN { option_count = split(options, label, ",") }
    $1 !~ /: step / { print; next }
    {
      split("", share)
      above = 100
      rows = ""
      for (i = 2; i <= option_count + 1; i++) {
        split($i, word, " ")
        if (word[2] + 0 > above) print "a percentage rises"
        above = word[2] + 0
        share[word[1]] = $i
        rows = rows word[1] " " word[2] "\n"
      }
      line = $1
      for (i = 1; i <= option_count; i++) line = line ", " share[label[i]]
      print line substr($0, index($0, ";"))
    }
    END { printf "%s", rows > "rows" }' ranked | cmp - out
  sed '1d;$d;/^Equal percentages may be in the wrong order\.$/d' screen | awk '{ print $1, $2 }' | cmp - rows
}

check_live ab 10000 a,b
check_live a 10000 a,b
check_live abb 10000 a,b
check_live abcd 100 a,b,c,d
check_live abcde 40 a,b,c,d,e

# Each line comes out of a pipe while the input is still open, and after its screen.
mkfifo to from
timeout 20 "$PROGRAM" --options a,b --live --screen screen < to > from &
exec 3> to 4< from
for number in 1 2 3 4 5 6 7 8 9; do
  echo a >&3
  read -r line <&4
  [ "${line%%:*}" = "$number" ]
done
grep -q '^From the first 9 answers' screen
exec 3>&-
wait $!
exec 4<&-

# A reader sees only whole screens while thousands replace each other, and after a kill.
is_whole() {
  awk '{ text = text $0 "|" } END {
    exit text !~ /^Poll results\|(Waiting for enough answers|a [^|]*\|b [^|]*\|From [^|]*%)\.\|$/
  }' screen
}

answers ab 10000 > in
"$PROGRAM" --options a,b --live --screen screen in > out &
looks=0
while [ $((looks += 1)) -le 100 ]; do is_whole; done
kill -9 $! 2> /dev/null || true  # It may have finished.
wait $! || true
is_whole

expect_exit() {
  expected=$1 code=0
  shift
  timeout 10 "$PROGRAM" --options a,b --live "$@" || code=$?
  [ "$code" = "$expected" ]
}

# Looking at a pipe mustn't wait for its writer.
expect_exit 2 --screen to in 2> err
grep -q "isn't a screen" err

# Nor must looking at one that has taken the screen's place during a poll.
rm screen
{
  timeout 10 sh -c 'until [ -f screen ]; do sleep 0.1; done'
  rm screen
  mkfifo screen
  answers a 9
} | expect_exit 2 --screen screen > out 2> err
grep -q "has changed" err
[ -p screen ]

# A stream that can't be read or written stops it, though the answers never end.
expect_exit 2 < . 2> err
if [ -w /dev/full ]; then
  yes a | expect_exit 2 > /dev/full 2> err
  yes maybe | expect_exit 2 2> /dev/full
fi

#!/bin/sh
# Checks that the time grows in step with the job, whatever it is that the job has more of.
set -eu
. "$(dirname "$0")/helpers.sh"

# Takes the numbers of stocks, decks, cards in each deck, pledges, unknown settings and price
# breaks. Each stock is a copy of the opening one. A job with breaks has separate plate prices too.
job() {
  open_job 0% 2 1 'sheet price = 1' | awk -v stocks="$1" -v decks="$2" -v cards="$3" \
    -v pledges="$4" -v settings="$5" -v breaks="${6:-0}" '
  /^spoilage/ { print; next }
  /=/ { terms = terms "\n" $0 }
  END {
    for (setting = 0; setting < settings; setting++) print "key" setting " = 1"
    for (stock = 0; stock < stocks; stock++) {
      print "[stock S" stock "]" terms
      print (breaks ? "front plate price = 60\nback plate price = 40" : "plate price = 100")
      for (run = breaks + 1; run > 1; run--) print "sheet price from " run " = 0.9"
    }
    for (deck = 0; deck < decks; deck++) {
      print "[deck D" deck "]\nstock = S0\nspares = 1"
      for (card = 0; card < cards; card++) print "1 x C" card " | back = B" deck "-" card
    }
    for (pledge = 0; pledge < pledges; pledge++) {
      print "[pledge P" pledge "]\nbackers = 1\n1 x D" pledge % decks
    }
  }'
}

# Each N is 10,000, and then 16 times that. The time may grow three times as much as the job, with
# two seconds to spare, where work for every pair of things would grow 256 times.
failed=0
while read -r code counts; do
  small=$(job $(echo "$counts" | sed s/N/10000/g) | seconds "$code" --effort 1)
  large=$(job $(echo "$counts" | sed s/N/160000/g) | seconds "$code" --effort 1)
  expect "$large <= 48 * $small + 2" "job $counts: the time grew from $small s to $large s" ||
    failed=1
done <<JOBS
0  1 1 N 1 0
0  1 N 1 1 0
0  1 1 N N 0
0  1 N 1 N 0
0  N 1 N 1 0
1  1 1 1 1 N
0  1 1 N 1 0 N
JOBS
exit "$failed"

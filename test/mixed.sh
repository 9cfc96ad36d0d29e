#!/bin/sh
# Checks that 100,000 cards with mixed backs take about three times as long with separate plates as
# with one plate price, at the default effort.
set -eu

# One card in `rarity` may have up to four copies, and the rest have one.
job() {
  awk -v backs="$backs" -v columns="$columns" -v rows="$rows" -v minimum="$minimum" \
    -v rarity="$rarity" '
  function draw(n) { x = x * 16807 % 2147483647; return x % n }
  BEGIN {
    x = 1
    print "spoilage = 0%\n[stock S]\npaper = p\nfinish = f\nturn = left-right"
    print "columns = " columns "\nrows = " rows "\nminimum run = " minimum
    print "front plate price = 90\nback plate price = 70\nsheet price = 0.38"
    for (deck = 0; deck < 2000; deck++) {
      print "[deck D" deck "]\nstock = S\nspares = " 50 + draw(3000)
      for (card = 0; card < 50; card++) {
        copies = card % rarity ? 1 : 1 + draw(4)
        print copies " x C" card " | back = B" draw(30)
      }
    }
  }'
}

one_price() { sed '/^back plate price/d; s/^front plate price.*/plate price = 160/'; }

# Prints the processor seconds that the job on standard input takes.
seconds() (
  "$PROGRAM" > plan || exit 1
  times > used
  awk -F '[ms ]+' 'NR == 2 { print 60 * ($1 + $3) + $2 + $4 }' used
)

failed=0

# Takes a condition, and what to say if it's false.
expect() { awk "BEGIN { exit !($1) }" || { echo "$2" >&2; failed=1; }; }

# A long minimum run leaves a few blanks on each layout, and so a little room on each plate. `known`
# is what the search has found before.
while read -r backs columns rows minimum rarity known; do
  name="$backs backs on $columns x $rows"
  together=$(job | one_price | seconds)
  separate=$(job | seconds)
  cost=$(tr -d , < plan | awk '$1 == "Total" { print $6; exit }')
  expect "$separate <= 4 * $together" "$name took $separate s, against $together s with one price"
  expect "$cost <= 1.01 * $known" "$name cost $cost, not $known"
done <<JOBS
 30 3 3    1  1 17960705.36
 20 6 3 9000 10 19586136.70
100 4 3 2000  3  9944802.02
JOBS
exit "$failed"

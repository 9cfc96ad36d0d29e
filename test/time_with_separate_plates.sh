#!/bin/sh
# Checks that 100,000 cards with 30 mixed backs take about three times as long with separate plates
# as with one plate price, at the default effort.
set -eu
. "$(dirname "$0")/helpers.sh"

backs=30

# Takes the lines that price the plates. One card in `rarity` may have up to four copies, and the
# rest have one.
job() {
  open_job 0% "$columns" "$rows" "minimum run = $minimum" 'sheet price = 0.38' "$@"
  awk -v backs="$backs" -v rarity="$rarity" '
  function draw(n) { x = x * 16807 % 2147483647; return x % n }
  BEGIN {
    x = 1
    for (deck = 0; deck < 2000; deck++) {
      print "[deck D" deck "]\nstock = S\nspares = " 50 + draw(3000)
      for (card = 0; card < 50; card++) {
        copies = card % rarity ? 1 : 1 + draw(4)
        print copies " x C" card " | back = B" draw(backs)
      }
    }
  }'
}

# A long minimum run leaves a few blanks on each layout, and so a little room on each plate. `known`
# is what the search has found before.
failed=0
while read -r columns rows minimum rarity known; do
  name="$backs backs on $columns x $rows"
  together=$(job 'plate price = 160' | seconds 0)
  separate=$(job 'front plate price = 90' 'back plate price = 70' | seconds 0)
  expect "$separate <= 4 * $together" \
    "$name took $separate s, against $together s with one price" || failed=1
  expect "$(total_cost) <= 1.01 * $known" "$name cost $(total_cost), not $known" || failed=1
done <<JOBS
3 3    1  1 17960705.36
6 3 9000 10 19586136.70
4 3 2000  3  9944802.02
JOBS
exit "$failed"

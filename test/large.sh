#!/bin/sh
# Runs the example, and jobs that are far larger than any real one, through the built program.
set -eu
. "$(dirname "$0")/helpers.sh"

# Takes decks, cards per deck, columns and rows, plate price, sheet price and the most backers.
job() {
  open_job 3% "$3" "$3" "plate price = $4" "sheet price = $5"
  awk -v decks="$1" -v size="$2" -v backers="$6" 'BEGIN {
    for (deck = 1; deck <= decks; deck++) {
      print "[deck D" deck "]\nstock = S\nback = B" deck % 3
      for (card = 1; card <= size; card++) print 1 + (card * card + deck) % 4 " x C" card
      printf "[pledge P%d]\nbackers = %d\n1 x D%d\n", deck, backers / (1 + deck * 7 % 23), deck
    }
  }'
}

# Checks that a plan accounts for this many cards, with none short and its surplus exact.
expect_cards() {
  tr -d , < plan | awk -v expected="$1" '
    $1 ~ /^#/ && $7 == "layout" { cards++; if ($6 < 0 || $5 - $4 != $6) wrong++ }
    END { if (cards != expected || wrong) { print cards " cards, " wrong + 0 " wrong"; exit 1 } }'
}

# Checks that the surplus is at most this percentage of what's needed.
expect_surplus_within() {
  tr -d , < plan | awk -v most="$1" '$1 == "Total" && 100 * $5 > most * $4 { print; exit 1 }'
}

example="$(dirname "$0")/../examples/emberfall.txt"
"$PROGRAM" "$example" > plan
grep -qE '^  Total +4 +4,975 +80,955 +1,170 +3,245.75$' plan
"$PROGRAM" "$example" | cmp - plan

job 10 100 8 100 0.5 30000 | "$PROGRAM" > plan
expect_cards 1000
expect_surplus_within 2

job 1000 100 10 150 0.5 30000 | "$PROGRAM" --effort 1 > plan
expect_cards 100000

# This takes a few seconds, or minutes if each deck goes through all of the pledges or cards.
job 200000 1 10 150 0.5 30000 | timeout 120 "$PROGRAM" --effort 1 > plan
expect_cards 200000

# The largest sheet, prices and quantities, and then the smallest sheet with free plates.
job 100 100 50 1000000000 1000000000 240000000 | "$PROGRAM" > plan
expect_cards 10000

job 100 100 1 0 0.0001 240000000 | "$PROGRAM" > plan
expect_cards 10000
expect_surplus_within 0

# Gives a job two breaks and separate plates, and one card in five a back of its own.
quoted() {
  awk -v price="$1" '
    /^plate price/ { print "front " $0; $0 = "back " $0 }
    /^sheet price/ { print "sheet price from 2000 = " price "\nsheet price from 1000000000 = " price / 2 }
    /x C[0-9]*[05]$/ { $0 = $0 " | back = Own" NR }
    { print }'
}

job 1000 100 3 150 0.5 30000 | quoted 0.4 | timeout 120 "$PROGRAM" --effort 1 > plan
expect_cards 100000

job 100 100 50 1000000000 1000000000 240000000 | quoted 900000000 | "$PROGRAM" --effort 1 > plan
expect_cards 10000

# Prints the lines that give a run, a plate or a cost, without the summary's surplus.
orders() {
  awk '/^SUMMARY/, /^$/ { print $1, $2, $3, $4, $6 } /^(BEST FOUND|BILL|LAYOUT)/, /^$/' plan
}

# Plans the job on standard input with its blanks and with them filled. It takes the number of cards.
expect_filled() {
  tee unfilled.txt | "$PROGRAM" --effort 1 > plan
  grep -q ' -$' plan
  orders > before
  awk '{ print } /^paper/ { print "fill blanks = yes" }' unfilled.txt |
    timeout 120 "$PROGRAM" --effort 1 > plan
  if grep -q ' -' plan; then echo "a blank is left"; exit 1; fi
  orders | cmp - before
  expect_cards "$1"
}

minimum_run() { awk -v run="$1" '{ print } /^paper/ { print "minimum run = " run }'; }

# The longest run on the largest sheet, and then tens of thousands of blanks on shared plates.
job 1 2501 50 150 0.5 300 | minimum_run 1000000000 | expect_filled 2501
job 300 100 50 0 0.5 30000 | quoted 0.4 | minimum_run 5000 |
  sed 's/^back plate price.*/back plate price = 1000000/' | expect_filled 30000

# The most copies for which the plain plan is worked out, each on a layout of its own.
job 1 1 1 100 0.5 1000 | sed 's/^. x C1$/1000000 x C1/' | "$PROGRAM" > plan
grep -qE '^  Total +1 +129,000,000 +129,000,000 +0 ' plan

# A card that's needed a billion times beside one that's needed once, on the most extreme terms.
for terms in 'run step = 1' 'run step = 999999999' 'minimum run = 1000000000'; do
  "$PROGRAM" --effort 1 > plan <<JOB
$(open_job 100% 50 50 'plate price = 0' 'sheet price = 1000000000' | sed s/left-right/top-bottom/)
$terms
[deck D]
stock = S
back = B
spares = 1
1000000000 x Common
1 x Rare
JOB
  expect_cards 2
done

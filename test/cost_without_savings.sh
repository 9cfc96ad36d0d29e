#!/bin/sh
# Holds the cost of games of ordinary size with one plate price and no breaks, at the default
# effort. Each has four decks.
set -eu
. "$(dirname "$0")/helpers.sh"

# Writes the job, and in `copies` how many are wanted of each copy of each card.
write_job() {
  open_job 0% "$columns" "$rows" "plate price = $plates" "sheet price = $sheet" \
    "minimum run = $minimum" "run step = $step"
  awk -v cards="$cards" -v backers="$backers" -v most="$most_copies" 'BEGIN {
    split(cards, size, ",")
    split(backers, wanted, ",")
    for (deck = 1; deck <= 4; deck++) {
      print "[pledge P" deck "]\nbackers = " wanted[deck] "\n1 x D" deck
      print "[deck D" deck "]\nstock = S\nback = B"
      for (card = 1; card <= size[deck]; card++) {
        count = 1 + (card * card + deck) % 13 % most
        print count " x C" card
        while (count-- > 0) print wanted[deck] > "copies"
      }
    }
  }'
}

# What it costs without the program: each copy gets its own position, in order of quantity.
plain_cost() {
  sort -rn copies | awk -v positions=$((columns * rows)) -v plates="$plates" -v sheet="$sheet" \
    -v minimum="$minimum" -v step="$step" '
    (NR - 1) % positions == 0 {
      run = $1 > minimum ? $1 : minimum
      cost += plates + sheet * step * int((run + step - 1) / step)
    }
    END { printf "%.2f\n", cost }'
}

# Takes a percentage, a cost, and what that's the cost of.
expect_within() {
  expect "100 * $cost <= $1 * $2" "$cards cards on $columns x $rows cost $cost, and $3 costs $2" ||
    failed=1
}

# The plain plan is often far dearer, so `known` has what the search has found before. Sound changes
# to the search have moved a cost by 2 or 3%.
failed=0
while read -r cards backers most_copies columns rows plates sheet minimum step known; do
  write_job > job.txt
  "$PROGRAM" job.txt > plan
  cost=$(total_cost)
  expect_within 100 "$(plain_cost)" "the plain plan"
  expect_within 103 "$known" "the best known plan"
done <<GAMES
54,18,18,10     1600,800,500,1600      1   6  3  160 0.38   250  50   3780.00
120,80,70,30    5200,3100,1900,4400    2   6  3   60 0.45   250  25  42150.00
70,35,30,15     2350,1240,760,1980     4   6  4   40 0.90   100  10  23134.00
108,54,54,54    3000,2000,1000,500     1   9  6  250 1.10   500 100  11700.00
90,45,40,12     12400,7300,4150,9800   3  11  5  120 1.35   500  50  92152.50
60,25,20,8      870,410,265,690        6   9  8  200 1.60   100  25   7080.00
110,60,50,20    28000,15500,9100,3300  4  10  8   90 2.10  1000 250 284220.00
150,70,60,20    4300,2650,1480,3900    3  11 10  400 2.75   500 100  56175.00
GAMES
exit "$failed"

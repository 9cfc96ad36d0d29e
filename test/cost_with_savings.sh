#!/bin/sh
# Holds the cost of games with price breaks or separate plates, at the default effort.
set -eu
. "$(dirname "$0")/helpers.sh"

# Takes a name for the job on standard input, and the most that it may cost.
expect_cost() {
  timeout 120 "$PROGRAM" > plan
  expect "$(total_cost) <= $2" "$1 costs $(total_cost), not $2"
}

example="$(dirname "$0")/../examples/emberfall.txt"
awk '{ print } $0 == "sheet price = 0.38" {
  print "sheet price from 1000 = 0.32\nsheet price from 2000 = 0.27"
}' "$example" > breaks.txt
expect_cost "Emberfall with breaks" 2799.35 < breaks.txt

awk '$0 == "plate price = 160" { $0 = "front plate price = 90\nback plate price = 70" } { print }' \
  breaks.txt | expect_cost "Emberfall with both savings" 2729.35

small_sheets() {
  open_job 0% 3 3 'front plate price = 90' 'back plate price = 70' 'sheet price = 0.38'
}

# Takes a name, how many to make, and the size of each deck. Each deck has its own back.
box() {
  name=$1 made=$2 deck=0
  shift 2
  for size; do
    deck=$((deck + 1))
    printf '[deck %s]\nstock = S\nback = %s\nspares = %s\n' "$name$deck" "$name$deck" "$made"
    seq -f '1 x Card %g' "$size"
  done
}

{ small_sheets; box Base 150 7 7 21 14 7 7; box Extra 50 9 18 36 9 9; } > boxes.txt
expect_cost "A game whose boxes fill their sheets" 2150 < boxes.txt

# The two promos fit on one more layout, at 160 for its plates and 3.80 for ten sheets.
{ cat boxes.txt; box Gold 60 1; box Silver 30 1; } |
  expect_cost "A game where only two boxes should share" 2313.80

{ small_sheets; box Base 100 18 18 18; box Extra 50 12 10 6 18; } |
  expect_cost "A game of two boxes" 1562

# Takes the columns, the rows, and how often a card has a back of its own. There are 300 cards.
game() {
  open_job 3% "$1" "$2" 'minimum run = 250' 'run step = 25' \
    'front plate price = 80' 'back plate price = 70'
  awk -v columns="$1" -v rows="$2" -v every="$3" 'BEGIN {
    sheet = columns * rows / 50
    print "sheet price = " sheet
    print "sheet price from 1000 = " 0.85 * sheet "\nsheet price from 2500 = " 0.7 * sheet
    split("120,80,70,30", size, ",")
    split("1600,850,480,1320", wanted, ",")
    for (deck = 1; deck <= 4; deck++) {
      print "[pledge P" deck "]\nbackers = " wanted[deck] "\n1 x D" deck
      print "[deck D" deck "]\nstock = S\nback = B" deck
      for (card = 1; card <= size[deck]; card++) {
        print 1 + (card * card + deck) % 13 % 3 " x C" card \
          (card % every ? "" : " | back = B" deck "-" card)
      }
    }
  }'
}

# `known` is what the search has found before, and a sound change may move it a little.
while read -r columns rows every known; do
  game "$columns" "$rows" "$every" | expect_cost "300 cards on $columns x $rows" "1.02 * $known"
done <<GAMES
 6  3 999 12973.20
 6  4  20 12738.20
11 10  20 12279.50
GAMES

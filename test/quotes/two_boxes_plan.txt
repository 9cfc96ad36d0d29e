SUMMARY
  Stock  Layouts  Sheets  Needed  Surplus    Cost
  Linen        1      50     150        0  179.00
  Total        1      50     150        0  179.00

BILL for Linen
  Item             Count  Price    Cost
  Front plates         1  90.00   90.00
  Back plates          1  70.00   70.00
  Layout 1 sheets     50   0.38   19.00
  Total                          179.00

LAYOUT 1: print 50 sheets of Linen
  Paper: 310 gsm. Finish: linen.
  Turn the sheet left to right, like a page. Print each back upright.
  Make back plate 1.

  Front   1   2   3
      A  #1  #1  #2

   Back   1   2   3
      A  b2  b1  b1

  Cut the stack with its fronts up, into piles of 50, and label them:
  Piles  Card       Back      Deck
  A1-A2  #1 Spark   b1 Ember  Base
  A3     #2 Icicle  b2 Snow   Frost

DECK Base: make 100 decks of 1 card
  100 pledged and 0 spare.
  Gather each card's piles, set its surplus aside, and deal the rest into the decks:
  Card      Per deck  Needed  Printed  Surplus  Piles
  #1 Spark         1     100      100        0  layout 1: A1-A2

DECK Frost: make 50 decks of 1 card
  50 pledged and 0 spare.
  Gather each card's piles, set its surplus aside, and deal the rest into the decks:
  Card       Per deck  Needed  Printed  Surplus  Piles
  #2 Icicle         1      50       50        0  layout 1: A3

SUMMARY
  Stock  Layouts  Sheets  Needed  Surplus    Cost
  Linen        1   1,000   2,600    1,400  460.00
  Total        1   1,000   2,600    1,400  460.00

BILL for Linen
  Item             Count   Price    Cost
  Plates               1  160.00  160.00
  Layout 1 sheets  1,000    0.30  300.00
  Total                           460.00

LAYOUT 1: print 1,000 sheets of Linen
  Paper: 310 gsm. Finish: linen.
  Turn the sheet left to right, like a page. Print each back upright.

  Front   1   2
      A  #1  #2
      B  #3  #3

   Back   1   2
      A  b1  b1
      B  b1  b1

  Cut the stack with its fronts up, into piles of 1,000, and label them:
  Piles  Card       Back      Deck
  A1     #1 Spark   b1 Ember  Base
  A2     #2 Cinder  b1 Ember  Base
  B1-B2  #3 Icicle  b1 Ember  Frost

DECK Base: make 850 decks of 2 cards
  850 pledged and 0 spare.
  Gather each card's piles, set its surplus aside, and deal the rest into the decks:
  Card       Per deck  Needed  Printed  Surplus  Piles
  #1 Spark          1     850    1,000      150  layout 1: A1
  #2 Cinder         1     850    1,000      150  layout 1: A2

DECK Frost: make 900 decks of 1 card
  900 pledged and 0 spare.
  Gather each card's piles, set its surplus aside, and deal the rest into the decks:
  Card       Per deck  Needed  Printed  Surplus  Piles
  #3 Icicle         1     900    2,000    1,100  layout 1: B1-B2

SUMMARY
  Stock  Layouts  Sheets  Needed  Surplus    Cost
  Linen        1   1,200   5,700      300  550.00
  Total        1   1,200   5,700      300  550.00

BILL for Linen
  Item             Count   Price    Cost
  Plates               1  100.00  100.00
  Layout 1 sheets  1,200   0.375  450.00
  Total                           550.00

LAYOUT 1: print 1,200 sheets of Linen
  Paper: 310 gsm. Finish: linen.
  Turn the sheet left to right, like a page. Print each back upright.

  Front   1   2   3
      A  #1  #1  #1
      B  #1  #2   -

   Back   1   2   3
      A  b1  b1  b1
      B   -  b1  b1

  Cut the stack with its fronts up, into piles of 1,200, and label them:
  Piles      Card       Back      Deck
  A1-A3, B1  #1 Spark   b1 Ember  Base
  B2         #2 Cinder  b1 Ember  Base

DECK Base: make 950 decks of 6 cards
  950 pledged and 0 spare.
  Gather each card's piles, set its surplus aside, and deal the rest into the decks:
  Card       Per deck  Needed  Printed  Surplus  Piles
  #1 Spark          5   4,750    4,800       50  layout 1: A1-A3, B1
  #2 Cinder         1     950    1,200      250  layout 1: B2

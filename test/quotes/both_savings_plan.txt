SUMMARY
  Stock  Layouts  Sheets  Needed  Surplus    Cost
  Linen        2   1,600   2,900      300  850.00
  Total        2   1,600   2,900      300  850.00

BILL for Linen
  Item             Count  Price    Cost
  Front plates         2  60.00  120.00
  Back plates          1  40.00   40.00
  Layout 1 sheets  1,100   0.40  440.00
  Layout 2 sheets    500   0.50  250.00
  Total                          850.00

LAYOUT 1: print 1,100 sheets of Linen
  Paper: 310 gsm. Finish: linen.
  Turn the sheet left to right, like a page. Print each back upright.
  Make back plate 1.

  Front   1   2
      A  #1  #2

   Back   1   2
      A  b1  b1

  Cut the stack with its fronts up, into piles of 1,100, and label them:
  Piles  Card       Back      Deck
  A1     #1 Spark   b1 Ember  Base
  A2     #2 Cinder  b1 Ember  Base

LAYOUT 2: print 500 sheets of Linen
  Paper: 310 gsm. Finish: linen.
  Turn the sheet left to right, like a page. Print each back upright.
  Reuse back plate 1.

  Front   1   2
      A  #1  #3

   Back   1   2
      A  b1  b1

  Cut the stack with its fronts up, into piles of 500, and label them:
  Piles  Card        Back      Deck
  A1     #1 Spark    b1 Ember  Base
  A2     #3 Phoenix  b1 Ember  Bonus

DECK Base: make 800 decks of 3 cards
  800 pledged and 0 spare.
  Gather each card's piles, set its surplus aside, and deal the rest into the decks:
  Card       Per deck  Needed  Printed  Surplus  Piles
  #1 Spark          2   1,600    1,600        0  layout 1: A1; layout 2: A1
  #2 Cinder         1     800    1,100      300  layout 1: A2

DECK Bonus: make 500 decks of 1 card
  500 pledged and 0 spare.
  Gather each card's piles, set its surplus aside, and deal the rest into the decks:
  Card        Per deck  Needed  Printed  Surplus  Piles
  #3 Phoenix         1     500      500        0  layout 2: A2

SUMMARY
  Stock  Layouts  Sheets  Needed  Surplus    Cost
  Linen        2     600   3,400        0  460.00
  Total        2     600   3,400        0  460.00

BILL for Linen
  Item             Count  Price    Cost
  Front plates         2  60.00  120.00
  Back plates          1  40.00   40.00
  Layout 1 sheets    500   0.50  250.00
  Layout 2 sheets    100   0.50   50.00
  Total                          460.00

LAYOUT 1: print 500 sheets of Linen
  Paper: 310 gsm. Finish: linen.
  Turn the sheet top to bottom. Print each back upside down.
  Make back plate 1.

  Front   1   2   3
      A  #1  #3  #4
      B  #6  #2  #5

   Back   1   2   3
      A  b1  b2  b2
      B  b1  b1  b1

  Cut the stack with its fronts up, into piles of 500, and label them:
  Piles  Card        Back      Deck
  A1     #1 Spark    b1 Ember  Base
  A2     #3 Cinder   b1 Ember  Base
  A3     #4 Goblin   b1 Ember  Base
  B1     #6 Bellows  b1 Ember  Base
  B2     #2 Dragon   b2 Lair   Base
  B3     #5 Wyrm     b2 Lair   Base

LAYOUT 2: print 100 sheets of Linen
  Paper: 310 gsm. Finish: linen.
  Turn the sheet top to bottom. Print each back upside down.
  Reuse back plate 1.

  Front   1   2    3
      A  #8  #9  #10
      B   -  #7    -

   Back   1   2   3
      A  b1  b2  b2
      B  b1  b1  b1

  Cut the stack with its fronts up, into piles of 100, and label them:
  Piles  Card         Back      Deck
  A1     #8 Icicle    b1 Ember  Frost
  A2     #9 Thaw      b1 Ember  Frost
  A3     #10 Glacier  b1 Ember  Frost
  B2     #7 Yeti      b2 Lair   Frost

DECK Base: make 500 decks of 6 cards
  500 pledged and 0 spare.
  Gather each card's piles, set its surplus aside, and deal the rest into the decks:
  Card        Per deck  Needed  Printed  Surplus  Piles
  #1 Spark           1     500      500        0  layout 1: A1
  #2 Dragon          1     500      500        0  layout 1: B2
  #3 Cinder          1     500      500        0  layout 1: A2
  #4 Goblin          1     500      500        0  layout 1: A3
  #5 Wyrm            1     500      500        0  layout 1: B3
  #6 Bellows         1     500      500        0  layout 1: B1

DECK Frost: make 100 decks of 4 cards
  100 pledged and 0 spare.
  Gather each card's piles, set its surplus aside, and deal the rest into the decks:
  Card         Per deck  Needed  Printed  Surplus  Piles
  #7 Yeti             1     100      100        0  layout 2: B2
  #8 Icicle           1     100      100        0  layout 2: A1
  #9 Thaw             1     100      100        0  layout 2: A2
  #10 Glacier         1     100      100        0  layout 2: A3

SUMMARY
  Stock  Layouts  Sheets  Needed  Surplus    Cost
  Linen        2     500   1,000        0  450.00
  Plain        1     100     200        0  150.00
  Foil         1     100     200        0  230.00
  Total        4     700   1,400        0  830.00

BILL for Linen
  Item             Count  Price    Cost
  Front plates         2  60.00  120.00
  Back plates          2  40.00   80.00
  Layout 1 sheets    400   0.50  200.00
  Layout 2 sheets    100   0.50   50.00
  Total                          450.00

BILL for Foil
  Item             Count  Price    Cost
  Front plates         1  90.00   90.00
  Back plates          1  40.00   40.00
  Layout 4 sheets    100   1.00  100.00
  Total                          230.00

LAYOUT 1: print 400 sheets of Linen
  Paper: 310 gsm. Finish: linen.
  Turn the sheet left to right, like a page. Print each back upright.
  Make back plate 1.

  Front   1   2
      A  #1  #2

   Back   1   2
      A  b1  b1

  Cut the stack with its fronts up, into piles of 400, and label them:
  Piles  Card       Back      Deck
  A1     #1 Spark   b1 Ember  Base
  A2     #2 Cinder  b1 Ember  Base

LAYOUT 2: print 100 sheets of Linen
  Paper: 310 gsm. Finish: linen.
  Turn the sheet left to right, like a page. Print each back upright.
  Make back plate 2.

  Front   1   2
      A  #3  #4

   Back   1   2
      A  b1  b2

  Cut the stack with its fronts up, into piles of 100, and label them:
  Piles  Card          Back        Deck
  A1     #3 Canary     b2 Pickaxe  Mines
  A2     #4 Coal Seam  b1 Ember    Mines

LAYOUT 3: print 100 sheets of Plain
  Paper: 300 gsm. Finish: matte.
  Turn the sheet left to right, like a page. Print each back upright.

  Front   1   2
      A  #5  #5

   Back   1   2
      A  b2  b2

  Cut the stack with its fronts up, into piles of 100, and label them:
  Piles  Card      Back        Deck
  A1-A2  #5 Rules  b2 Pickaxe  Mines

LAYOUT 4: print 100 sheets of Foil
  Paper: silver board. Finish: foil.
  Turn the sheet left to right, like a page. Print each back upright.
  Make back plate 3.

  Front   1   2
      A  #6  #6

   Back   1   2
      A  b1  b1

  Cut the stack with its fronts up, into piles of 100, and label them:
  Piles  Card        Back      Deck
  A1-A2  #6 Phoenix  b1 Ember  Bonus

DECK Base: make 400 decks of 2 cards
  400 pledged and 0 spare.
  Gather each card's piles, set its surplus aside, and deal the rest into the decks:
  Card       Per deck  Needed  Printed  Surplus  Piles
  #1 Spark          1     400      400        0  layout 1: A1
  #2 Cinder         1     400      400        0  layout 1: A2

DECK Mines: make 100 decks of 4 cards
  100 pledged and 0 spare.
  Gather each card's piles, set its surplus aside, and deal the rest into the decks:
  Card          Per deck  Needed  Printed  Surplus  Piles
  #3 Canary            1     100      100        0  layout 2: A1
  #4 Coal Seam         1     100      100        0  layout 2: A2
  #5 Rules             2     200      200        0  layout 3: A1-A2

DECK Bonus: make 100 decks of 2 cards
  100 pledged and 0 spare.
  Gather each card's piles, set its surplus aside, and deal the rest into the decks:
  Card        Per deck  Needed  Printed  Surplus  Piles
  #6 Phoenix         2     200      200        0  layout 4: A1-A2

SUMMARY
  Stock  Layouts  Sheets  Needed  Surplus    Cost
  Linen        2   1,700   5,620    1,180  966.00
  Total        2   1,700   5,620    1,180  966.00

LAYOUT 1: print 1,200 sheets of Linen
  Paper: 310 gsm. Finish: linen.
  Turn the sheet left to right, like a page. Print each back upright.

  Front   1   2
      A  #1  #2
      B  #3  #4

   Back   1   2
      A  b1  b1
      B  b1  b1

  Cut the stack with its fronts up, into piles of 1,200, and label them:
  Piles  Card          Back      Deck
  A1     #1 Spark      b1 Ember  Base
  A2     #2 Cinder     b1 Ember  Base
  B1     #3 Bellows    b1 Ember  Base
  B2     #4 Rainstorm  b1 Ember  Base

LAYOUT 2: print 500 sheets of Linen
  Paper: 310 gsm. Finish: linen.
  Turn the sheet left to right, like a page. Print each back upright.

  Front   1   2
      A  #5  #6
      B  #7  #1

   Back   1   2
      A  b2  b2
      B  b1  b2

  Cut the stack with its fronts up, into piles of 500, and label them:
  Piles  Card          Back        Deck
  A1     #5 Canary     b2 Pickaxe  Mines
  A2     #6 Cave-in    b2 Pickaxe  Mines
  B1     #7 Coal Seam  b2 Pickaxe  Mines
  B2     #1 Spark      b1 Ember    Base

DECK Base: make 1,180 decks of 4 cards
  1,180 pledged and 0 spare.
  Gather each card's piles, set its surplus aside, and deal the rest into the decks:
  Card          Per deck  Needed  Printed  Surplus  Piles
  #1 Spark             1   1,180    1,700      520  layout 1: A1; layout 2: B2
  #2 Cinder            1   1,180    1,200       20  layout 1: A2
  #3 Bellows           1   1,180    1,200       20  layout 1: B1
  #4 Rainstorm         1   1,180    1,200       20  layout 1: B2

DECK Mines: make 300 decks of 3 cards
  300 pledged and 0 spare.
  Gather each card's piles, set its surplus aside, and deal the rest into the decks:
  Card          Per deck  Needed  Printed  Surplus  Piles
  #5 Canary            1     300      500      200  layout 2: A1
  #6 Cave-in           1     300      500      200  layout 2: A2
  #7 Coal Seam         1     300      500      200  layout 2: B1

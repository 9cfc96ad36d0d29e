SUMMARY
  Stock  Layouts  Sheets  Needed  Surplus    Cost
  Linen        1     500   1,350      650  350.00
  Foil         1     500     100      400  350.00
  Total        2   1,000   1,450    1,050  700.00

LAYOUT 1: print 500 sheets of Linen
  Paper: 310 gsm. Finish: linen.
  Turn the sheet left to right, like a page. Print each back upright.

  Front   1   2
      A  #2  #2
      B  #3  #3

   Back   1   2
      A  b1  b1
      B  b1  b1

  Cut the stack with its fronts up, into piles of 500, and label them:
  Piles  Card       Back      Deck
  A1-A2  #2 Spark   b1 Ember  Base
  B1-B2  #3 Cinder  b1 Ember  Base

LAYOUT 2: print 500 sheets of Foil
  Paper: 350 gsm. Finish: foil.
  Turn the sheet left to right, like a page. Print each back upright.

  Front   1  2
      A  #4  -

   Back  1   2
      A  -  b1

  Cut the stack with its fronts up, into piles of 500, and label them:
  Piles  Card        Back      Deck
  A1     #4 Phoenix  b1 Ember  Promo

DECK Draft: not printed, as it has no backers and no spares

DECK Base: make 450 decks of 3 cards
  450 pledged and 0 spare.
  Gather each card's piles, set its surplus aside, and deal the rest into the decks:
  Card       Per deck  Needed  Printed  Surplus  Piles
  #2 Spark          2     900    1,000      100  layout 1: A1-A2
  #3 Cinder         1     450    1,000      550  layout 1: B1-B2

DECK Promo: make 100 decks of 1 card
  100 pledged and 0 spare.
  Gather each card's piles, set its surplus aside, and deal the rest into the decks:
  Card        Per deck  Needed  Printed  Surplus  Piles
  #4 Phoenix         1     100      500      400  layout 2: A1

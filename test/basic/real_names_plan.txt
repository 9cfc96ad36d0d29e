SUMMARY
  Stock  Layouts  Sheets  Needed  Surplus    Cost
  Linen        1     100     600        0  150.00
  Total        1     100     600        0  150.00

LAYOUT 1: print 100 sheets of Linen
  Paper: 63 x 88 mm. Finish: linen.
  Turn the sheet left to right, like a page. Print each back upright.

  Front   1   2   3
      A  #1  #2  #3
      B  #4  #5  #6

   Back   1   2   3
      A  b1  b1  b1
      B  b2  b1  b1

  Cut the stack with its fronts up, into piles of 100, and label them:
  Piles  Card                        Back               Deck
  A1     #1 Trade: 1x Wood, 2x Ore   b1 Ember           Base
  A2     #2 Payback: Double          b1 Ember           Base
  A3     #3 Jekyll x Hyde            b1 Ember           Base
  B1     #4 Promo #3                 b1 Ember           Base
  B2     #5 Rolling Stock - Caboose  b1 Ember           Base
  B3     #6 Promo #3                 b2 Comeback: Gold  Extra

DECK Base: make 100 decks of 5 cards
  100 pledged and 0 spare.
  Gather each card's piles, set its surplus aside, and deal the rest into the decks:
  Card                        Per deck  Needed  Printed  Surplus  Piles
  #1 Trade: 1x Wood, 2x Ore          1     100      100        0  layout 1: A1
  #2 Payback: Double                 1     100      100        0  layout 1: A2
  #3 Jekyll x Hyde                   1     100      100        0  layout 1: A3
  #4 Promo #3                        1     100      100        0  layout 1: B1
  #5 Rolling Stock - Caboose         1     100      100        0  layout 1: B2

DECK Extra: make 100 decks of 1 card
  100 pledged and 0 spare.
  Gather each card's piles, set its surplus aside, and deal the rest into the decks:
  Card         Per deck  Needed  Printed  Surplus  Piles
  #6 Promo #3         1     100      100        0  layout 1: B3

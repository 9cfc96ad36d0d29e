SUMMARY
  Stock  Layouts  Sheets  Needed  Surplus    Cost
  Linen        1     500     800    2,200  350.00
  Total        1     500     800    2,200  350.00

LAYOUT 1: print 500 sheets of Linen
  Paper: 310 gsm. Finish: linen.
  Turn the sheet left to right, like a page. Print each back upright.

  Front   1   2   3
      A  #1  #2  #3
      B  #2  #1  #3

   Back   1   2   3
      A  b1  b1  b1
      B  b1  b1  b1

  Cut the stack with its fronts up, into piles of 500, and label them:
  Piles   Card        Back      Deck
  A1, B2  #1 Phoenix  b1 Ember  Promo
  A2, B1  #2 Torch    b1 Ember  Promo
  A3, B3  #3 Goblin   b1 Ember  Promo

DECK Promo: make 200 decks of 4 cards
  200 pledged and 0 spare.
  Gather each card's piles, set its surplus aside, and deal the rest into the decks:
  Card        Per deck  Needed  Printed  Surplus  Piles
  #1 Phoenix         1     200    1,000      800  layout 1: A1, B2
  #2 Torch           2     400    1,000      600  layout 1: A2, B1
  #3 Goblin          1     200    1,000      800  layout 1: A3, B3

SUMMARY
  Stock  Layouts  Sheets  Needed  Surplus    Cost
  Foil         1     500   1,860    2,640  350.00
  Total        1     500   1,860    2,640  350.00

LAYOUT 1: print 500 sheets of Foil
  Paper: 350 gsm. Finish: foil.
  Turn the sheet top to bottom. Print each back upside down.

  Front   1   2   3
      A  #1  #2  #3
      B  #3  #3  #1
      C  #2  #3  #1

   Back   1   2   3
      A  b2  b3  b1
      B  b3  b3  b1
      C  b1  b2  b3

  Cut the stack with its fronts up, into piles of 500, and label them:
  Piles          Card                Back              Deck
  A1, B3, C3     #1 Phoenix          b1 Ember          Promo
  A2, C1         #2 Sleeping Dragon  b2 Waking Dragon  Promo
  A3, B1-B2, C2  #3 Diamond          b3 Pickaxe        Mines

DECK Promo: make 450 decks of 2 cards
  450 pledged and 0 spare.
  Gather each card's piles, set its surplus aside, and deal the rest into the decks:
  Card                Per deck  Needed  Printed  Surplus  Piles
  #1 Phoenix                 1     450    1,500    1,050  layout 1: A1, B3, C3
  #2 Sleeping Dragon         1     450    1,000      550  layout 1: A2, C1

DECK Mines: make 480 decks of 2 cards
  480 pledged and 0 spare.
  Gather each card's piles, set its surplus aside, and deal the rest into the decks:
  Card        Per deck  Needed  Printed  Surplus  Piles
  #3 Diamond         2     960    2,000    1,040  layout 1: A3, B1-B2, C2

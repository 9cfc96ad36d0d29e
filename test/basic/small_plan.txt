SUMMARY
  Stock  Layouts  Sheets  Needed  Surplus    Cost
  Linen        1      83     440       58  141.50
  Foil         1       9      54        0  104.50
  Total        2      92     494       58  246.00

BEST FOUND for Linen
  Layouts  Sheets  Plates  Printing    Cost
        1      83  100.00     41.50  141.50  chosen
        2      74  200.00     37.00  237.00

LAYOUT 1: print 83 sheets of Linen
  Paper: 310 gsm. Finish: linen.
  Turn the sheet left to right, like a page. Print each back upright.

  Front   1   2   3
      A  #1  #1  #1
      B  #1  #2  #2

   Back   1   2   3
      A  b1  b1  b1
      B  b2  b2  b1

  Cut the stack with its fronts up, into piles of 83, and label them:
  Piles      Card       Back      Deck
  A1-A3, B1  #1 Goblin  b1 Ember  Base
  B2-B3      #2 Dragon  b2 Lair   Base

LAYOUT 2: print 9 sheets of Foil
  Paper: 310 gsm. Finish: foil.
  Turn the sheet top to bottom. Print each back upside down.

  Front   1   2   3
      A  #3  #3  #3
      B  #3  #3  #3

   Back   1   2   3
      A  b1  b1  b1
      B  b1  b1  b1

  Cut the stack with its fronts up, into piles of 9, and label them:
  Piles         Card        Back      Deck
  A1-A3, B1-B3  #3 Phoenix  b1 Ember  Bonus

DECK Base: make 110 decks of 4 cards
  100 pledged and 10 spare.
  Gather each card's piles, set its surplus aside, and deal the rest into the decks:
  Card       Per deck  Needed  Printed  Surplus  Piles
  #1 Goblin         3     330      332        2  layout 1: A1-A3, B1
  #2 Dragon         1     110      166       56  layout 1: B2-B3

DECK Bonus: make 54 decks of 1 card
  40 pledged and 14 spare.
  Gather each card's piles, set its surplus aside, and deal the rest into the decks:
  Card        Per deck  Needed  Printed  Surplus  Piles
  #3 Phoenix         1      54       54        0  layout 2: A1-A3, B1-B3

SUMMARY
  Stock  Layouts  Sheets  Needed  Surplus   Cost
  Linen        1      30      40       20  20.00
  Total        1      30      40       20  20.00

BEST FOUND for Linen
  Layouts  Sheets  Plates  Printing   Cost
        1      30    5.00     15.00  20.00  chosen
        2      20   10.00     10.00  20.00

LAYOUT 1: print 30 sheets of Linen
  Paper: 310 gsm. Finish: linen.
  Turn the sheet left to right, like a page. Print each back upright.

  Front   1   2
      A  #1  #2

   Back   1   2
      A  b1  b1

  Cut the stack with its fronts up, into piles of 30, and label them:
  Piles  Card        Back      Deck
  A1     #1 Goblin   b1 Ember  Base
  A2     #2 Phoenix  b1 Ember  Bonus

DECK Base: make 30 decks of 1 card
  30 pledged and 0 spare.
  Gather each card's piles, set its surplus aside, and deal the rest into the decks:
  Card       Per deck  Needed  Printed  Surplus  Piles
  #1 Goblin         1      30       30        0  layout 1: A1

DECK Bonus: make 10 decks of 1 card
  10 pledged and 0 spare.
  Gather each card's piles, set its surplus aside, and deal the rest into the decks:
  Card        Per deck  Needed  Printed  Surplus  Piles
  #2 Phoenix         1      10       30       20  layout 1: A2

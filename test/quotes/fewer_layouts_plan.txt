SUMMARY
  Stock  Layouts  Sheets  Needed  Surplus    Cost
  Linen        1   1,000   1,200      800  450.00
  Total        1   1,000   1,200      800  450.00

BEST FOUND for Linen
  Layouts  Sheets  Plates  Printing    Cost
        1   1,000  100.00    350.00  450.00  chosen
        2     600  200.00    300.00  500.00

BILL for Linen
  Item             Count   Price    Cost
  Plates               1  100.00  100.00
  Layout 1 sheets  1,000    0.35  350.00
  Total                           450.00

LAYOUT 1: print 1,000 sheets of Linen
  Paper: 310 gsm. Finish: linen.
  Turn the sheet left to right, like a page. Print each back upright.

  Front   1   2
      A  #1  #2

   Back   1   2
      A  b1  b1

  Cut the stack with its fronts up, into piles of 1,000, and label them:
  Piles  Card        Back      Deck
  A1     #1 Spark    b1 Ember  Base
  A2     #2 Phoenix  b1 Ember  Bonus

DECK Base: make 1,000 decks of 1 card
  1,000 pledged and 0 spare.
  Gather each card's piles, set its surplus aside, and deal the rest into the decks:
  Card      Per deck  Needed  Printed  Surplus  Piles
  #1 Spark         1   1,000    1,000        0  layout 1: A1

DECK Bonus: make 200 decks of 1 card
  200 pledged and 0 spare.
  Gather each card's piles, set its surplus aside, and deal the rest into the decks:
  Card        Per deck  Needed  Printed  Surplus  Piles
  #2 Phoenix         1     200    1,000      800  layout 1: A2

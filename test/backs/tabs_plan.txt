SUMMARY
  Stock  Layouts  Sheets  Needed  Surplus    Cost
  Linen        1      20      40        0  110.00
  Total        1      20      40        0  110.00

BILL for Linen
  Item             Count  Price    Cost
  Front plates         1  60.00   60.00
  Back plates          1  40.00   40.00
  Layout 1 sheets     20   0.50   10.00
  Total                          110.00

LAYOUT 1: print 20 sheets of Linen
  Paper: 310 gsm. Finish: linen.
  Turn the sheet left to right, like a page. Print each back upright.
  Make back plate 1.

  Front   1   2
      A  #1  #2

   Back   1   2
      A  b1  b1

  Cut the stack with its fronts up, into piles of 20, and label them:
  Piles  Card        Back         Deck
  A1     #1 Goblin   b1 Old Lair  Base
  A2     #2 Phoenix  b1 Old Lair  Bonus

DECK Base: make 20 decks of 1 card
  20 pledged and 0 spare.
  Gather each card's piles, set its surplus aside, and deal the rest into the decks:
  Card       Per deck  Needed  Printed  Surplus  Piles
  #1 Goblin         1      20       20        0  layout 1: A1

DECK Bonus: make 20 decks of 1 card
  20 pledged and 0 spare.
  Gather each card's piles, set its surplus aside, and deal the rest into the decks:
  Card        Per deck  Needed  Printed  Surplus  Piles
  #2 Phoenix         1      20       20        0  layout 1: A2

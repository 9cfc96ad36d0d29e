SUMMARY
  Stock  Layouts  Sheets  Needed  Surplus      Cost
  Linen        1      45     180        0  117.2125
  Total        1      45     180        0  117.2125

LAYOUT 1: print 45 sheets of Linen
  Paper: 310 gsm. Finish: linen.
  Turn the sheet left to right, like a page. Print each back upright.

  Front   1   2
      A  #1  #1
      B  #1  #2

   Back   1   2
      A  b1  b1
      B  b2  b1

  Cut the stack with its fronts up, into piles of 45, and label them:
  Piles      Card       Back      Deck
  A1-A2, B1  #1 Goblin  b1 Ember  Base
  B2         #2 Dragon  b2 Lair   Base

DECK Base: make 45 decks of 4 cards
  41 pledged and 4 spare.
  Gather each card's piles, set its surplus aside, and deal the rest into the decks:
  Card       Per deck  Needed  Printed  Surplus  Piles
  #1 Goblin         3     135      135        0  layout 1: A1-A2, B1
  #2 Dragon         1      45       45        0  layout 1: B2

SUMMARY
  Stock  Layouts  Sheets  Needed  Surplus   Cost
  Linen        1      10      60        0  11.20
  Total        1      10      60        0  11.20

LAYOUT 1: print 10 sheets of Linen
  Paper: 310 gsm. Finish: linen.
  Turn the sheet left to right, like a page. Print each back upright.

  Front   1   2   3
      A  #1  #2  #3
      B  #4  #5  #6

   Back   1   2   3
      A  b1  b2  b1
      B  b5  b4  b3

  Cut the stack with its fronts up, into piles of 10, and label them:
  Piles  Card        Back             Deck
  A1     #1 Spark    b1 Café          Base
  A2     #2 Cinder   b2 Cafe          Base
  A3     #3 Thaw     b1 Café          Base
  B1     #4 Canary   b3 Cafe # plain  Base
  B2     #5 Icicle   b4 Act 1 1       Base
  B3     #6 Glacier  b5 Act 11        Base

DECK Base: make 10 decks of 6 cards
  10 pledged and 0 spare.
  Gather each card's piles, set its surplus aside, and deal the rest into the decks:
  Card        Per deck  Needed  Printed  Surplus  Piles
  #1 Spark           1      10       10        0  layout 1: A1
  #2 Cinder          1      10       10        0  layout 1: A2
  #3 Thaw            1      10       10        0  layout 1: A3
  #4 Canary          1      10       10        0  layout 1: B1
  #5 Icicle          1      10       10        0  layout 1: B2
  #6 Glacier         1      10       10        0  layout 1: B3

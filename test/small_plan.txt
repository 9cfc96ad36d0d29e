SUMMARY
  Stock  Layouts  Sheets  Needed  Surplus    Cost
  Linen        1      83     440       58  141.50
  Foil         1       9      54        0  104.50
  Total        2      92     494       58  246.00

LAYOUT 1: print 83 sheets of Linen
  Paper: 310 gsm. Finish: linen.
  Turn the sheet left to right, like a page. Print each back upright.

  Front   1   2   3
      A  #1  #1  #1
      B  #1  #2  #2

   Back   1   2   3
      A  b1  b1  b1
      B  b2  b2  b1

  Card       Back
  #1 Goblin  b1 Ember
  #2 Dragon  b2 Lair

LAYOUT 2: print 9 sheets of Foil
  Paper: 310 gsm. Finish: foil.
  Turn the sheet top to bottom. Print each back upside down.

  Front   1   2   3
      A  #3  #3  #3
      B  #3  #3  #3

   Back   1   2   3
      A  b1  b1  b1
      B  b1  b1  b1

  Card        Back
  #3 Phoenix  b1 Ember

spoilage = 0%
[stock Linen]
paper = 63 x 88 mm
finish = linen
columns = 3
rows = 2
turn = left-right
plate price = 100
sheet price = 0.5
[stock Foil]
paper = silver board
finish = foil
columns = 3
rows = 2
turn = left-right
plate price = 100
sheet price = 0.5
# was 2 x Spark, stock: Foil
[deck Base]
stock = Linen
back = Ember
1 x Trade: 1x Wood, 2x Ore
1 x Payback: Double
1 x Jekyll x Hyde
1 x Promo #3
1 x Rolling Stock - Caboose
[deck Extra]
1 x Promo #3 | stock = Linen | back = Comeback: Gold
[pledge 2 x Fun]
backers = 100
1 x Base
1 x Extra

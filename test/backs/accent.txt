spoilage = 0%
[stock Linen]
paper = 310 gsm
finish = linen
columns = 2
rows = 1
turn = left-right
plate price = 16
sheet price = 1
minimum run = 1
run step = 1
[stock Foil]
paper = 310 gsm
finish = foil
columns = 2
rows = 1
turn = left-right
plate price = 24
sheet price = 2
minimum run = 1
run step = 1
[deck Base]
stock = Linen
back = Café
spares = 0
1 x Spark
[deck Bonus]
stock = Foil
back = Café
spares = 0
1 x Phoenix
[pledge Base]
backers = 10
1 x Base
[pledge Bonus]
backers = 0
1 x Bonus

spoilage = 0%
[stock Linen]
paper = 310 gsm
finish = linen
columns = 2
rows = 1
turn = left-right
front plate price = 9
back plate price = 7
sheet price = 1
minimum run = 1
run step = 1
[deck Base]
stock = Linen
back = Ember
spares = 0
1 x Spark
[deck Frost]
stock = Linen
back = ember
spares = 0
1 x Icicle
[pledge Base]
backers = 10
1 x Base
[pledge Frost]
backers = 5
1 x Frost

spoilage = 0%
[stock Linen]
paper = 310 gsm
finish = linen
columns = 3
rows = 1
turn = left-right
front plate price = 90
back plate price = 70
sheet price = 0.38
minimum run = 50
run step = 50
[deck Base]
stock = Linen
back = Ember
spares = 0
1 x Spark
[deck Frost]
stock = Linen
back = Snow
spares = 0
1 x Icicle
[pledge Base]
backers = 100
1 x Base
[pledge Frost]
backers = 50
1 x Frost

spoilage = 0%
[stock Linen]
paper = 310 gsm
finish = linen
columns = 3
rows = 2
turn = left-right
plate price = 100
sheet price = 0.5
sheet price from 2000 = 0.3
sheet price from 1150 = 0.375
minimum run = 500
run step = 100
[deck Base]
stock = Linen
back = Ember
spares = 0
5 x Spark
1 x Cinder
[pledge Base]
backers = 950
1 x Base

spoilage = 0%
[stock Linen]
paper = 310 gsm
finish = linen
columns = 2
rows = 1
turn = left-right
plate price = 100
sheet price = 0.5
sheet price from 1000 = 0.35
minimum run = 100
run step = 100
[deck Base]
stock = Linen
back = Ember
spares = 0
1 x Spark
[deck Bonus]
stock = Linen
back = Ember
spares = 0
1 x Phoenix
[pledge Base]
backers = 1000
1 x Base
[pledge Bonus]
backers = 200
1 x Bonus

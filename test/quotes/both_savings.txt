spoilage = 0%
[stock Linen]
paper = 310 gsm
finish = linen
columns = 2
rows = 1
turn = left-right
front plate price = 60
back plate price = 40
sheet price = 0.5
sheet price from 1000 = 0.4
minimum run = 500
run step = 100
[deck Base]
stock = Linen
back = Ember
spares = 0
2 x Spark
1 x Cinder
[deck Bonus]
stock = Linen
back = Ember
spares = 0
1 x Phoenix
[pledge Base]
backers = 800
1 x Base
[pledge Bonus]
backers = 500
1 x Bonus

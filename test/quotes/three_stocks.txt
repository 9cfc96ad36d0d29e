spoilage = 0%
[stock Linen]
paper = 310 gsm
finish = linen
columns = 2
rows = 1
turn = left-right
front plate price = 60
back plate price = 40
sheet price = 0.5
minimum run = 100
run step = 100
[stock Plain]
paper = 300 gsm
finish = matte
columns = 2
rows = 1
turn = left-right
plate price = 100
sheet price = 0.5
minimum run = 100
run step = 100
[stock Foil]
paper = silver board
finish = foil
columns = 2
rows = 1
turn = left-right
front plate price = 90
back plate price = 40
sheet price = 1
sheet price from 200 = 0.5
minimum run = 100
run step = 100
[deck Base]
stock = Linen
back = Ember
spares = 0
1 x Spark
1 x Cinder
[deck Mines]
stock = Linen
back = Pickaxe
spares = 0
1 x Canary
1 x Coal Seam | back = Ember
2 x Rules | stock = Plain
[deck Bonus]
stock = Foil
back = Ember
spares = 0
2 x Phoenix
[pledge Base]
backers = 400
1 x Base
[pledge Mines]
backers = 100
1 x Mines
[pledge Bonus]
backers = 100
1 x Bonus

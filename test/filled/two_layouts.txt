spoilage = 0%
[stock Linen]
paper = 310 gsm
finish = linen
columns = 2
rows = 2
turn = left-right
plate price = 160
sheet price = 0.38
minimum run = 500
run step = 100
fill blanks = yes
[deck Base]
stock = Linen
back = Ember
spares = 0
1 x Spark
1 x Cinder
1 x Bellows
1 x Rainstorm
[deck Mines]
stock = Linen
back = Pickaxe
spares = 0
1 x Canary
1 x Cave-in
1 x Coal Seam
[pledge Base]
backers = 1180
1 x Base
[pledge Mines]
backers = 300
1 x Mines

spoilage = 0%
[stock Linen]
paper = 310 gsm
finish = linen
columns = 3
rows = 2
turn = top-bottom
front plate price = 60
back plate price = 40
sheet price = 0.5
minimum run = 100
run step = 100
[deck Base]
stock = Linen
back = Ember
spares = 0
1 x Spark
1 x Dragon | back = Lair
1 x Cinder
1 x Goblin
1 x Wyrm | back = Lair
1 x Bellows
[deck Frost]
stock = Linen
back = Ember
spares = 0
1 x Yeti | back = Lair
1 x Icicle
1 x Thaw
1 x Glacier
[pledge Base]
backers = 500
1 x Base
[pledge Frost]
backers = 100
1 x Frost

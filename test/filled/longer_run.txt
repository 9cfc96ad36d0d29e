spoilage = 0%
[stock Linen]
paper = 310 gsm
finish = linen
columns = 2
rows = 2
turn = left-right
plate price = 160
sheet price = 0.38
sheet price from 1000 = 0.30
minimum run = 900
run step = 100
fill blanks = yes
[deck Base]
stock = Linen
back = Ember
spares = 0
1 x Spark
1 x Cinder
[deck Frost]
stock = Linen
back = Ember
spares = 0
1 x Icicle
[pledge Base]
backers = 850
1 x Base
[pledge Frost]
backers = 900
1 x Frost

spoilage = 0%
[stock Linen]
paper = 310 gsm
finish = linen
columns = 2
rows = 2
turn = left-right
plate price = 160
sheet price = 0.38
minimum run = 500
run step = 100
fill blanks = yes
[stock Foil]
paper = 350 gsm
finish = foil
columns = 2
rows = 1
turn = left-right
plate price = 160
sheet price = 0.38
minimum run = 500
run step = 100
fill blanks = no
[deck Draft]
stock = Linen
back = Ember
spares = 0
1 x Sketch
[deck Base]
stock = Linen
back = Ember
spares = 0
2 x Spark
1 x Cinder
[deck Promo]
stock = Foil
back = Ember
spares = 0
1 x Phoenix
[pledge Draft]
backers = 0
1 x Draft
[pledge Base]
backers = 450
1 x Base
[pledge Promo]
backers = 100
1 x Promo

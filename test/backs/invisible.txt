spoilage = 0%
[stock Linen]
paper = 310 gsm
finish = linen
columns = 2
rows = 1
turn = left-right
front plate price = 9
back plate price = 7
sheet price = 1
minimum run = 1
run step = 1
[deck Base]
stock = Linen
back = Ember
spares = 0
1 x Spark
1 x Cinder | back = Ember
1 x Dragon | back = Em​ber
[pledge Base]
backers = 10
1 x Base

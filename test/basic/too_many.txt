spoilage = 0%
[stock Linen]
paper = 310 gsm
finish = linen
columns = 2
rows = 1
turn = left-right
plate price = 100
sheet price = 0.5
minimum run = 1
run step = 1
[deck Base]
stock = Linen
back = Ember
spares = 0
3 x Goblin
[pledge Base]
backers = 333333334
1 x Base

spoilage = 2.5%
[stock Linen]
paper = 310 gsm
finish = linen
columns = 2
rows = 2
turn = left-right
plate price = 100
sheet price = 0.3825
minimum run = 1
run step = 1
[deck Base]
stock = Linen
back = Ember
spares = 2
3 x Goblin
1 x Dragon | back = Lair
[pledge Core]
backers = 29
1 x Base
[pledge Shop]
backers = 2
6 x Base

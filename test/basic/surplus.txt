spoilage = 0%
[stock Linen]
paper = 310 gsm
finish = linen
columns = 2
rows = 1
turn = left-right
plate price = 5
sheet price = 0.5
minimum run = 1
run step = 1
[deck Base]
stock = Linen
back = Ember
spares = 0
1 x Goblin
[deck Bonus]
stock = Linen
back = Ember
spares = 0
1 x Phoenix
[pledge Base]
backers = 30
1 x Base
[pledge Bonus]
backers = 10
1 x Bonus

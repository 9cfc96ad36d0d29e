spoilage = 0%
[stock Linen]
paper = 310 gsm
finish = linen
columns = 2
rows = 1
turn = left-right
front plate price = 60
back plate price = 40
sheet price = 0.5
minimum run = 1
run step = 1
[deck Base]
stock = Linen
back = Old	Lair
spares = 0
1 x Goblin
[deck Bonus]
stock = Linen
back = Old	Lair
spares = 0
1 x Phoenix
[pledge Base]
backers = 20
1 x Base
[pledge Bonus]
backers = 20
1 x Bonus

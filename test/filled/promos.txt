spoilage = 0%
[stock Linen]
paper = 310 gsm
finish = linen
columns = 3
rows = 2
turn = left-right
plate price = 160
sheet price = 0.38
minimum run = 500
run step = 100
fill blanks = yes
[deck Promo]
stock = Linen
back = Ember
spares = 0
1 x Phoenix
2 x Torch
1 x Goblin
[pledge Promo]
backers = 200
1 x Promo

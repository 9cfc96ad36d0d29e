spoilage = 0%
[stock Foil]
paper = 350 gsm
finish = foil
columns = 3
rows = 3
turn = top-bottom
plate price = 160
sheet price = 0.38
minimum run = 500
run step = 100
fill blanks = Yes
[deck Promo]
stock = Foil
back = Ember
spares = 0
1 x Phoenix
1 x Sleeping Dragon | back = Waking Dragon
[deck Mines]
stock = Foil
back = Pickaxe
spares = 0
2 x Diamond
[pledge Promo]
backers = 450
1 x Promo
[pledge Mines]
backers = 480
1 x Mines

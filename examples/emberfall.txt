# A base deck, two expansions and foil bonus cards.
spoilage = 4%

[stock Linen]
paper = 310 gsm black core
finish = linen
columns = 6
rows = 3
turn = left-right
plate price = 160
sheet price = 0.38
minimum run = 250
run step = 10

[stock Foil]
paper = 350 gsm silver board
finish = holographic foil
columns = 3
rows = 3
turn = top-bottom
plate price = 240
sheet price = 1.15
minimum run = 100

[deck Base]
stock = Linen
back = Ember
spares = 50
6 x Spark
4 x Cinder
4 x Ash Goblin
3 x Fire Warden
3 x Smoke Screen
2 x Bellows
2 x Salamander
2 x Rainstorm
1 x Forge Master
1 x Last Ember
1 x Sleeping Dragon | back = Waking Dragon
2 x Turn Summary | back = Scoring Summary

[deck Frostbound]
stock = Linen
back = Ember
4 x Icicle
3 x Snow Hare
2 x Thaw
2 x Glacier
1 x Winter Queen

[deck Deep Mines]
stock = Linen
back = Pickaxe
5 x Coal Seam
3 x Cave-in
2 x Canary
1 x Mother Lode
1 x Diamond | stock = Foil

[deck Bonus]
stock = Foil
back = Ember
1 x Phoenix
1 x Golden Goblin
2 x Backer's Torch

[pledge Core]
backers = 820
1 x Base
1 x Bonus

[pledge Frost]
backers = 310
1 x Base
1 x Frostbound
1 x Bonus

[pledge Everything]
backers = 455
1 x Base
1 x Frostbound
1 x Deep Mines
1 x Bonus

[pledge Shop]
backers = 24
6 x Base
3 x Frostbound
3 x Deep Mines

spoilage = 0%
[stock Linen]
paper = 310 gsm
finish = linen
columns = 3
rows = 2
turn = left-right
plate price = 1.200
sheet price = 1
minimum run = 10
run step = 10
[deck Base]
stock = Linen
back = Café
spares = 0
1 x Spark
1 x Cinder | back = Cafe
1 x Thaw | back = Café
1 x Canary | back = Cafe # plain
1 x Icicle | back = Act 1 1
1 x Glacier | back = Act 11
[pledge Base]
backers = 10
1 x Base

# Card Print Sheet Planner

`cardplan` plans the printing of a board game's cards. A printer puts many cards on one sheet, and every different layout of that sheet needs its own costly plates. When decks are wanted in different numbers, having few layouts means printing cards that nobody needs. So the program weighs the price of another layout against the surplus that it would save.

You give it your pledges, your deck lists, a spoilage allowance and the printer's prices. It tells you what goes on the front and the back of each layout, how many sheets of each to print, and how to sort the cut cards into decks.

## An example

Four hundred backers each get a deck of three Goblins and a Dragon, and a sheet holds six cards. Save this job as `job.txt`:

```job
spoilage = 5%

[stock Linen]
paper = 310 gsm black core
finish = linen
columns = 3
rows = 2
turn = left-right
plate price = 160
sheet price = 0.38

[deck Base]
stock = Linen
back = Ember
3 x Goblin
1 x Dragon | back = Lair

[pledge Core]
backers = 400
1 x Base
```

Then build the program and run it, from the top of the project:

```sh
stet build -o tmp/cardplan
tmp/cardplan job.txt
```

It prints this plan:

```plan
SUMMARY
  Stock  Layouts  Sheets  Needed  Surplus    Cost
  Linen        1     315   1,680      210  279.70
  Total        1     315   1,680      210  279.70

BEST FOUND for Linen
  Layouts  Sheets  Plates  Printing    Cost
        1     315  160.00    119.70  279.70  chosen
        2     280  320.00    106.40  426.40

LAYOUT 1: print 315 sheets of Linen
  Paper: 310 gsm black core. Finish: linen.
  Turn the sheet left to right, like a page. Print each back upright.

  Front   1   2   3
      A  #1  #1  #1
      B  #1  #2  #2

   Back   1   2   3
      A  b1  b1  b1
      B  b2  b2  b1

  Cut the stack with its fronts up, into piles of 315, and label them:
  Piles      Card       Back      Deck
  A1-A3, B1  #1 Goblin  b1 Ember  Base
  B2-B3      #2 Dragon  b2 Lair   Base

DECK Base: make 420 decks of 4 cards
  400 pledged and 20 spare.
  Gather each card's piles, set its surplus aside, and deal the rest into the decks:
  Card       Per deck  Needed  Printed  Surplus  Piles
  #1 Goblin         3   1,260    1,260        0  layout 1: A1-A3, B1
  #2 Dragon         1     420      630      210  layout 1: B2-B3
```

A second layout would save 35 sheets, but those cost far less than its plates, so the plan prints 210 surplus Dragons instead. There's a larger job in `examples/emberfall.txt`, with two expansions and foil bonus cards.

With no file, the program reads standard input. If the job has a mistake, it says what's wrong, prints no plan and exits with 1. It exits with 2 for a wrong option or a file that it can't read, and with 3 if the plan couldn't be written.

## Reading the plan

A *stock* is one paper with one finish, and a *run* is the number of sheets that are printed from one layout.

- **SUMMARY** gives the layouts, sheets, surplus and cost for each stock.
- **BEST FOUND** gives the cost of other ways that were found, with fewer layouts, or with more where they save sheets. There isn't always one of each. With price breaks or separate plates, a way is listed only if its Printing, or its Cost, is lower than in every row above.
- **BILL** appears for a stock with price breaks or separate plates. It gives the count, price and cost of the plates and of each layout's sheets.
- Each **LAYOUT** gives its run, any back plate to make or reuse, its front and its back, and how to label the piles once it's cut. Cards have codes such as `#1`, and backs have codes such as `b1`. Each side is drawn as you'd see it when facing that side. A `-` is a blank, which doesn't count as surplus. The printer has to center the grid on the sheet, and turn the sheet as the plan says.
- Each **DECK** says which piles hold each card, how many are needed, and how many are surplus.

## Before you order

The program can't catch every slip. Each of these gets a plan, with no warning:

| Slip | What happens | What to check in the plan |
|-|-|-|
| `6 x Spark, 4x Cinder` | It's one card's name, so there's no Cinder | Each deck's size and its list of cards |
| `1 x Diamond, stock Foil` | It's all a name, so the card is printed on its deck's stock | That each card is on a layout of the right stock |
| `finish = holographic foil, minimum run: 1000` | It's all a finish, so there's no minimum. Emberfall orders 825 sheets | Each layout's paper, finish and run, against the printer's terms |
| `back = Ember # same as Base` | A `#` within a line is text, so that's another back. So is a misspelling, or a look-alike letter from another alphabet | That each back has one code, such as `b1`, and each card has the right one |
| A file that's cut off before its last pledge | That pledge is left out. Emberfall makes 1,699 Base decks in place of 1,849 | How many of each deck are pledged and spare, against your own totals. The plan doesn't list the pledges |
| `plate price = 1.200` | A dot is a decimal point, so that's 1.20 | Each stock's cost, and any bill, against the printer's quote |

So **check all of these before you order.** A deck's size only shows the first.

## The job file

A job begins with its spoilage allowance, and goes on with `[stock]`, `[deck]` and `[pledge]` sections, as in the example. There can be any number of each section, in any order. A line that begins with `#` is a comment, and any other `#` is ordinary text, as in `Promo #3`. No name or value can contain `=`. Every stock that's named has to have a `[stock]` section.

| Where | Setting | Meaning |
|-|-|-|
| top | `spoilage` | Extra decks, as a percentage of those pledged, rounded up to a whole deck |
| `[stock]` | `paper`, `finish` | What to tell the printer. Cards of different stocks never share a sheet |
| | `columns`, `rows` | How many cards fit on a sheet |
| | `turn` | How the printer turns a sheet to print its back: `left-right` or `top-bottom` |
| | `plate price` | The price of setting up one layout, for both sides |
| | `front plate price`, `back plate price` | Both of these may stand in place of `plate price`, so that layouts can share a back plate |
| | `sheet price` | The price of one printed sheet |
| | `sheet price from 1000` | Optional, and there can be any number. The price of every sheet in a run at least this long |
| | `minimum run`, `run step` | Optional. Each run is at least the minimum, and a multiple of the step |
| | `fill blanks` | Optional. `yes` puts a spare card in every blank position. The default is `no` |
| `[deck]` | `stock`, `back` | These apply to each card that doesn't give its own after a `\|`. A deck can leave one out if all of its cards give it |
| | `spares` | Optional. Extra decks on top of the spoilage allowance |
| | `4 x Goblin` | A card, and how many of it go in one deck |
| `[pledge]` | `backers` | How many people chose this pledge or add-on |
| | `1 x Base` | A deck, and how many of it each of them gets |

### Price breaks and back plates

A printer may charge less for each sheet of a long run, which is a *price break*, and may price the plates for the two sides separately. A stock gives those terms like this:

    front plate price = 90
    back plate price = 70
    sheet price = 0.38
    sheet price from 1000 = 0.32
    sheet price from 2000 = 0.27

Every sheet of a layout costs the price of the largest break that its own run reaches, so a run is made longer than it needs to be just when that's cheaper. Breaks can come in any order. One is a mistake if its length isn't a whole number from 2 to 1000000000, if it repeats a length, or if it raises the price.

With separate plate prices, each layout pays for a front plate, and each back plate is paid for once, however many of the stock's layouts use it. On a shared plate the cards are grouped by their backs, and a blank may have a back behind it. That's still a blank, with no pile and no surplus.

### Filling the blanks

    fill blanks = yes

A position that would only make surplus is normally left blank. With this setting, the stock is planned and laid out as usual, and then every blank gets a card. No card moves, and the runs, the numbers of plates and the costs stay the same. The value is `yes` or `no`, in any case.

Layouts are filled in the order of the plan, and each one's blanks in reading order. A blank gets the stock's card with the smallest surplus so far, and a tie goes to the lowest card number. The card needn't be on that layout already, but its deck has to be one that's printed. It has a pile like any other, and counts toward Printed and Surplus.

On a shared back plate, a blank that has a back behind it can only get a card with that back. Where the plate has nothing, the first layout to use it picks any card, and that card's back goes on the plate for the later layouts too.

### Slips in a name

Each card goes on its own line. In case a card or a setting has run into it, a card's name or any `back` is a mistake if it holds either of these:

- A digit, followed by an `x`, `X` or `×` that has one or more spaces on each side, as in `6 x Spark, 4 x Cinder`. The count that begins a card's line is no part of its name.
- The word `stock`, `back` or `spares`, in any case and not straight after a letter, followed by a colon, with or without spaces before it, as in `1 x Diamond, stock: Foil`.

Tabs count as spaces. The rule doesn't apply to headings, comments or other settings, so `paper = 63 x 88 mm` is fine, and so are the names `Payback: Double` and `Jekyll x Hyde`. If it refuses a real name, write that another way, such as `Trade: 1x Wood, 2x Ore` or `Rolling Stock - Caboose`.

### Backs that look alike

Cards have the same back only if it's spelled exactly alike, so spell it the same way each time. Two backs clash if they aren't spelled exactly alike, but match after these steps:

- Drop the invisible characters U+00AD, U+200B to U+200D, U+2060 and U+FEFF.
- Drop spaces at either end, and take each run of tabs or Unicode spaces as one space.
- Ignore case and how an accent was typed. `Cafe` and `Café` still differ.

Every `back` in the file counts, on any stock, even if it's overridden or its deck isn't printed. The job is refused at the first line that clashes, and the message gives the earlier line too. If you meant one back, copy its name from one line to the other. If you meant two, rename one.

## Limits

### How cheap it is

The plan is the cheapest that the search finds, which may not be the cheapest there is, and there's no promise of how close it comes. Ties go to fewer layouts, and then to fewer sheets. The same job and effort always give the same plan. These three things do hold:

- A stock costs no more than the plain plan, which gives each copy of a card its own position, in order of quantity. That's left out if the stock lists over a million copies.
- With breaks or separate plates, it costs no more than the plan that it would get with no breaks and the two plate prices added, even once that plan's runs are charged at the breaks.
- With separate plates and up to four boxes, it costs no more than its boxes would on stocks of their own, with the same terms and effort. A box is a stock's printed decks that are made in the same number. Boxes share sheets and plates wherever the search finds that cheaper.

The search is weakest with separate plates and many backs. An earlier version's plans for such games cost up to 6% too much, and that hasn't been measured again. With five or more boxes, the search doesn't try them apart, and nobody has measured what that costs. So try giving each box its own stock, and compare.

`--effort 100` searches ten times as long as the default. It may save a percent or two on a large game, but it may save nothing or even cost slightly more, and it can miss the same savings on back plates.

### How long it takes

These are rough times for one stock, on four cores at the default effort. Large sheets take the longest. Each further stock adds its own time, and the time grows no faster than about in step with the job, which has been measured up to 400,000 cards.

| Stock | 300 cards | 100,000 cards |
|-|-|-|
| One plate price and no breaks | 1 to 4 s | 3 to 6 s |
| Breaks or separate plates, which take up to about three times as long | 2 to 10 s | 6 to 15 s |
| Separate plates and two to four boxes | 2 to 20 s | up to 60 s |

In the last case each box gets a search of its own too, unless the boxes are sure to cost no less apart. For 300 cards that takes up to three times as long as the row above. For thousands of cards, each box can take nearly as long as the whole stock.

## What is proved and what is tested

`stet prove --thorough` checks the proofs, and `stet test --thorough --scripts` runs the tests. In short, the quantities, the backs and the total cost of a plan are either proved or checked on every run. Reading the job, writing the plan as text and finding a cheap plan are only tested.

### Proved

These hold for the job as it was read, whenever the program finishes.

- A deck is refused if it or any of its cards names a stock that isn't among those found in the file. Finding the stocks and the settings is only tested.
- The number needed of each card is its copies per deck, times the decks to make: those pledged, plus the spoilage allowance and the spares.
- A job that has been read is refused just when it needs more than a billion of one card, and the refusal names a deck that does.
- Each card's surplus is exactly what the layouts and runs yield, less what's needed.
- Behind each card is the code of its own back, whichever way the sheet is turned. Both grids have exactly the sheet's rows and columns.
- A layout with a separate back plate shows that plate as its back. On any other layout, a blank has a blank behind it.
- Each card has its own code on the front. Two cards share a back's code just when they have the same back.
- The total cost is exactly what the quote charges: each plate once, and each run at the price of the largest break that it reaches.
- Of the ways in a stock's BEST FOUND, exactly one is chosen, and it's the cheapest. A tie goes to fewer layouts, and then to fewer sheets.
- The chosen way has as many layouts and sheets as the plan prints on that stock, and it's priced from the plan's own runs and plates.
- A stock with `fill blanks = yes` has no blank left.
- Filling a plan's blanks moves no card. It doesn't change the runs, the numbers of plates, which plate a layout uses, the cost or the ways in BEST FOUND. It leaves the fronts on other stocks alone, and the whole plan if no stock asks for it. That the setting doesn't sway the search, which comes before the filling, is only tested.

### Checked for every plan

Every plan is checked before it's shown, and again once any blanks are filled. The check is proved to accept just the plans that keep these rules, and the program would stop sooner than print another.

- Every card is printed in at least the quantity needed.
- Every card is on its own stock, so cards that need different paper or finishes never share a sheet.
- Each layout fits its sheet, and each run meets the printer's minimum and step.
- No layout would cost less at a longer run that the printer takes.
- A layout has a separate back plate just when its stock prices one. Every card has its own back behind it on that plate, no plate serves two stocks, and none goes unused.

### Only tested

- The job file is read as this page says, and slips and mistakes in a quote are refused. Tests run a card or a setting onto each line of each deck in generated jobs, and misspell each stock that those jobs name.
- A job is refused at the first back that clashes, and never for backs that don't. Tests retype every back in generated jobs.
- The text of the plan says what was planned. The proofs stop at the numbers and at the code in each position. They don't cover setting those out in tables, the summary's counts and each stock's cost in it, the amounts written in BEST FOUND and the bills, the words on which back plate to make or reuse, how to turn the sheet and which way up the backs go, the key that names each code, or the sorting instructions. A test follows printed plans, turning, cutting and gathering as they say, and checks all of these against the job. Its generated jobs have two stocks, up to four decks and sheets of up to 120 cards, with and without breaks and separate plates.
- A position that would only make surplus is left blank, on a stock that doesn't fill its blanks.
- Each blank is filled with the right card, never one from a deck that isn't printed, and filling finishes without a crash. Generated jobs are planned with and without filling. The grids have to match a slow model's, and BEST FOUND and BILL have to read the same.
- There are never two back plates where one has room, and a plate holds no more backs than its layouts need. The plates, and the cards on them, come in the order that NOTES.md gives.
- The search finishes with a plan, without a crash. It's tried on the largest counts, prices and sheets, and the time has to grow about in step with the job. Three jobs of 100,000 cards with 30 mixed backs may take at most four times as long with separate plates as with one price.
- The plan is a cheap one. It's compared with an exhaustive search on small jobs, and with published optimums. Generated games, among them decks that fill whole sheets, have to cost no more than the plain plan. So do eight games of 100 to 300 cards, which also have to stay within 3% above their recorded costs.
- A plan with breaks or separate plates is a cheap one, and costs no more than the plan without them would at the breaks. Small jobs are compared with an exhaustive search of up to three layouts, and three games of 300 cards have to stay within 2% above their recorded costs.
- Up to four boxes cost no more on one stock with separate plates than on a stock each. Generated games are planned both ways. The least that a box could cost, which decides whether to search it, is compared with an exhaustive search.
- The ways that aren't chosen would cover the demand and fit their back plates too. Only the chosen one is checked for every plan.

# Card Print Sheet Planner

`cardplan` shares a board game's cards among printing sheets and chooses how many of each sheet to print. Every layout needs its own plates, so it weighs the price of another layout against the surplus cards that it would save.

    stet build -o tmp/cardplan
    tmp/cardplan examples/emberfall.txt

With no file, it reads standard input. It exits with 1 for a mistake in the job, with 2 for a wrong option or a file that it can't read, and with 3 if the plan couldn't be written.

## The job file

    spoilage = 4%

    [stock Linen]
    paper = 310 gsm black core
    finish = linen
    columns = 3
    rows = 2
    turn = left-right
    plate price = 160
    sheet price = 0.38

    [deck Base]
    stock = Linen
    back = Ember
    4 x Goblin
    1 x Sleeping Dragon | back = Waking Dragon

    [pledge Core]
    backers = 820
    1 x Base

There can be any number of each section, in any order. A line that begins with `#` is a comment, and any other `#` is ordinary text, as in `Promo #3`. No name or value can contain `=`. Every stock that's named has to have a `[stock]` section.

| Where | Setting | Meaning |
|-|-|-|
| top | `spoilage` | Extra decks, as a percentage of those pledged, rounded up to a whole deck |
| `[stock]` | `paper`, `finish` | What to tell the printer. Cards of different stocks never share a sheet |
| | `columns`, `rows` | How many cards fit on a sheet |
| | `turn` | How the printer turns a sheet to print its back: `left-right` or `top-bottom` |
| | `plate price` | The price of setting up one layout, for both sides |
| | `sheet price` | The price of one printed sheet |
| | `minimum run`, `run step` | Optional. Each run is at least the minimum, and a multiple of the step |
| `[deck]` | `stock`, `back` | These apply to each card that doesn't give its own after a `\|`. A deck can leave one out if all of its cards give it |
| | `spares` | Optional. Extra decks on top of the spoilage allowance |
| | `4 x Goblin` | A card, and how many of it go in one deck |
| `[pledge]` | `backers` | How many people chose this pledge or add-on |
| | `1 x Base` | A deck, and how many of it each of them gets |

### Slips in a name

Each card goes on its own line. In case a card or a setting has run into it, a card's name or any `back` is a mistake if it holds either of these:

- A digit, followed by an `x`, `X` or `×` that has one or more spaces on each side, as in `6 x Spark, 4 x Cinder`. The count that begins a card's line is no part of its name.
- The word `stock`, `back` or `spares`, in any case and not straight after a letter, followed by a colon, with or without spaces before it, as in `1 x Diamond, stock: Foil`.

Tabs count as spaces. The rule doesn't apply to headings, comments or other settings, so `paper = 63 x 88 mm` is fine, and so are the names `Payback: Double` and `Jekyll x Hyde`. If it refuses a real name, write that another way, such as `Trade: 1x Wood, 2x Ore` or `Rolling Stock - Caboose`.

Other slips, such as `6 x Spark, 4x Cinder`, are still read as one name, so **check each deck's size in the plan.**

## The plan

- **Summary:** the layouts, sheets, surplus and cost for each stock.
- **Best found:** the cost of other ways that were found, with fewer layouts, or with more where they save sheets. There isn't always one of each.
- **Each layout:** its run length, its front and its back, and how to label the piles once it's cut. Each side is drawn as you'd see it when facing that side, and `-` is a blank. The printer has to center the grid on the sheet, and turn the sheet as the plan says.
- **Each deck:** which piles hold each card, how many are needed, and how many are surplus.

The plan is the cheapest that the search finds, which may not be the cheapest there is. Unless a stock lists over a million copies, it costs no more than the plain plan, which gives each copy of a card its own position, in order of quantity. On four cores, a stock with 200 cards takes about a second, and one with 100,000 takes about five. `--effort 100` searches ten times as long as the default, which may save another percent or two on a large game. The same job and effort always give the same plan.

## How sure it is

**Proved,** from the job as it was read, for every run that finishes
- A deck is refused if it or any of its cards names a stock that isn't among those found in the file. Finding the stocks and the settings is only tested.
- The number needed of each card is its copies per deck, times the pledged decks with their spoilage allowance and spares.
- A job that has been read is refused just when it needs more than a billion of one card, and the refusal names a deck that does.
- Each card's surplus is exactly what the layouts and runs yield, less what's needed.
- Both sides of a layout have just the sheet's rows and columns. For either way of turning the sheet, the code behind each card is the code of its own back, and a blank has a blank behind it. Two cards share a back's code just when they have the same back, and no two share a code on the front.
- The total cost is exactly each layout's plates plus its sheets.
- Of the ways that are shown to print a stock, exactly one is chosen. None is cheaper, and none that costs the same has fewer layouts. The row marked "chosen" has the number of layouts and of sheets that the plan prints on that stock.

**Checked on every run,** before anything is printed. The check is proved to accept just the plans that keep these rules, and the program would stop sooner than print another.
- Every card is printed in at least the quantity needed.
- Every card is on its own stock, so cards that need different paper or finishes never share a sheet.
- Each layout fits its sheet, and each run meets the printer's minimum and step.

**Only tested**
- Reading the job file, including the refusal of slips. Tests run a card or a setting onto each line of each deck in generated jobs, and misspell each stock that those jobs name.
- Writing the plan as text. The proofs stop at the numbers and at the code in each position. They don't cover setting those out in tables, the summary's counts and each stock's cost in it, the words on how to turn the sheet and which way up the backs go, the key that names each code, or the sorting instructions. A test follows printed plans, turning, cutting and gathering as they say, and checks all of these against the job. Its generated jobs have two stocks, up to four decks and sheets of up to 120 cards.
- That a position which would only make surplus is left blank.
- That the search finishes with a plan, without a crash. It's tried on the largest counts, prices and sheets, and the time has to grow about in step with the job.
- That the plan is a cheap one. It's compared with an exhaustive search on small jobs, and with published optimums. Generated games, among them decks that fill whole sheets, have to cost no more than the plain plan. So do eight games of 100 to 300 cards, which also have to stay within 3% above their recorded costs.
- That the ways which aren't chosen would cover the demand too. Only the chosen one is checked on every run.

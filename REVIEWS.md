# Reviews

## 2027-01-08, at d483ba9
No wrong plan, lost card or crash was found, beyond the gaps that README.md names. There's one minor bug, in speed.

### Bug: a very large job with separate plates and mixed backs takes minutes
It only shows on jobs far larger than one game. This writes 100,000 cards, each with one of 30 backs:

    awk -v decks=2000 'function draw(n) { x = x * 16807 % 2147483647; return x % n } BEGIN {
      x = 1
      print "spoilage = 0%\n[stock S]\npaper = p\nfinish = f\ncolumns = 3\nrows = 3"
      print "turn = left-right\nfront plate price = 90\nback plate price = 70\nsheet price = 0.38"
      for (d = 0; d < decks; d++) {
        print "[deck D" d "]\nstock = S\nspares = " 50 + draw(3000)
        for (c = 0; c < 50; c++) print 1 + draw(4) " x C" c " | back = B" draw(30)
      }
    }' > job.txt

**Right answer:** a plan in about 15 seconds. README.md says that 100,000 cards take about five, and about three times as long with separate plates, and that the time grows about in step with the job.

**What it did:** `tmp/main job.txt` took 120 s on four idle cores. With `plate price = 160` in place of the two prices it took 3.4 s, so that's 35 times as long.

| Cards (`decks` times 50) | 300 | 25,000 | 50,000 | 100,000 | 200,000 |
|-|-|-|-|-|-|
| Time | 4 s | 16 s | 36 s | 120 s | stopped at 380 s |

### For the owner to decide
These keep to the written rules, but each exits with 0 and no warning, and could spoil an order. They're edits to examples/emberfall.txt.

1. **Checking deck sizes doesn't catch every slip.** It does show `6 x Spark, 4x Cinder`, as 27 cards in place of 31. But every size is still right after these:
   - `1 x Diamond, stock Foil` prints the foil card on linen.
   - `finish = holographic foil, minimum run: 1000`, in place of Foil's two lines, orders a run of 825.
2. **A file that's cut short can still be a job.** Cut just before `[pledge Shop]`, it makes 1,699 Base decks in place of 1,849. The plan doesn't list the pledges that it read, so only the number of decks shows it.
3. **A back's capitals matter, unlike a name's.** With Linen's plates at 90 and 70, `back = ember` in Frostbound makes a second back, and the cost goes from 3,190.95 to 3,202.35.

### What was tried
- **2,328 generated jobs** at `--effort 1`, with up to three stocks and 300 cards, sheets from 1 x 1 to 50 x 50, free plates and sheets, and prices, breaks, steps and minimums up to a billion. A checker written for this review followed each printed plan: quantities, backs, piles, shared plates, runs, bills and totals. Each job was planned with and without `fill blanks` and compared with the ticket's rule, and also without its savings, where the summed plate price was allowed. All agreed.
- **81 jobs for cheapness,** against a known plan with no waste, or against planning each deck alone and planning on stricter terms. None cost as much as 1% more.
- **About 30 large or lopsided jobs for speed,** up to 100,000 cards, 2,500 positions, 900,000 listed copies and a back for every card. Apart from the bug, each took under 20 s.
- **About 90 odd job files:** ways to write a number, Unicode names and spaces, line ends, slips, repeated settings, an empty job, the same job twice, and a plan fed back in. Also a link, a pipe, a folder, a missing file and a full disk. Each was read or refused as README.md and NOTES.md allow.

## 2027-01-08, at 3f8a985
A second look at the same code, where the first didn't go. No new bug was found.

### For the owner to decide
These keep to the written rules, and each exits with 0 and no warning.

1. **With separate plates and a back for each deck, an ordinary game can cost 13% more than it needs to.** README.md says that a plan may not be the cheapest, but the only figure that it gives is "another percent or two". This writes a base box and an expansion, with 144 cards in 11 decks:

       stock() {
         printf '[stock %s]\npaper = p\nfinish = f\ncolumns = 3\nrows = 3\nturn = left-right\n' $1
         printf 'front plate price = 90\nback plate price = 70\nsheet price = 0.38\n'
       }
       box() {
         name=$1 on=$2 backers=$3 d=0; shift 3
         for size; do
           d=$((d + 1))
           printf '[deck %s]\nstock = %s\nback = %s\n' $name$d $on $name$d
           seq -f '1 x Card %g' $size
         done
         printf '[pledge %s]\nbackers = %s\n' $name $backers; seq -f "1 x $name%g" $d
       }
       { echo 'spoilage = 0%'; stock S; stock T
         box Base S 150  7 7 21 14 7 7
         box Extra S 50  9 18 36 9 9; } > job.txt

   - **A cheaper plan:** 2,150.00, with one back plate for each box. Each of 7 layouts takes a seventh of every Base deck, and each of 9 takes a ninth of every Extra deck. The program finds that cost itself if `Extra S` is changed to `Extra T`, a second stock on the same terms.
   - **What it did:** 2,430.00, with as many layouts and sheets, but six back plates. `--effort 100` costs the same, and `--effort 1000` takes 86 s to reach 2,290.00.
   - **How often:** of 233 games of two to four boxes, 144 cost more than planning each box alone. Half of the 233 were built to fill their sheets exactly, but it shows without that too: `box Base S 100 18 18 18` with `box Extra S 50 12 10 6 18` costs 1,687.94, and 1,562.00 on two stocks.
2. **A comment at the end of a line becomes part of a back.** In examples/emberfall.txt, `back = Ember # same as Base` in Frostbound makes a second back. So does a zero-width space, or an `é` typed as two characters, and then the plan lists two backs that look alike.
3. **A dot between thousands is read as a decimal point.** Linen's `plate price = 1,200` is refused, but `1.200` is taken as 1.20, and orders five layouts where a price of 1200 orders two.

### What was tried
A new checker read the plans of the generated jobs for quantities, backs, runs and cost. It also looked for a run that could be shortened, a position that only makes surplus, and two back plates that would fit on one. It found no fault.

- **116 games at the default effort, each against itself with one change:** the decks reversed, three fewer of one deck, a wider sheet, no minimum or step, or two backs made one. No change that should be free moved the cost the wrong way by as much as 3%.
- **244 jobs built from a known plan with no waste.** None cost over 4% more than that plan.
- **441 games with three to eight backs,** against a separate search for their back plates. 42 cost more, by up to 6%, which led to the first item above.
- **84 jobs against four or ten times the effort,** with nearly free plates, sheets of up to 1,200 cards, steep breaks or lopsided decks. More effort saved at most about 2%, and three times cost more, by under 0.1%.
- **3,000 small jobs** at `--effort 2`, with up to 40 breaks and with free plates. None crashed or hung.
- **Other ways to be large:** 100,000 breaks, 300,000 pledges and a name of a million characters each took under 2 s. Stocks take time in step with their number: 11 s for 60, and 105 s for 600.
- **About 35 odd job files:** comments after a value, headings commented out, lines joined, invisible characters, Turkish and German capitals, right-to-left text and UTF-16. Also wrong options, a closed output, and one job on one, two and four cores, which gave the same plan.

# Reviews

## 2027-01-08, at d483ba9
No wrong plan, lost card or crash was found, beyond the gaps that README.md names. There's one minor bug, in speed.

### Bug: a very large job with separate plates and mixed backs takes minutes
It only shows on jobs far larger than one game. This writes 100,000 cards, each with one of 30 backs:

    awk -v decks=2000 'function draw(n) { x = x * 16807 % 2147483647; return x % n } BEGIN {
      x = 1
      print "spoilage = 0%\n[stock S]\npaper = p\nfinish = f\ncolumns = 3\nrows = 3"
      print "turn = left-right\nfront plate price = 90\nback plate price = 70\nsheet price = 0.38"
      for (d = 0; d < decks; d++) {
        print "[deck D" d "]\nstock = S\nspares = " 50 + draw(3000)
        for (c = 0; c < 50; c++) print 1 + draw(4) " x C" c " | back = B" draw(30)
      }
    }' > job.txt

**Right answer:** a plan in about 15 seconds. README.md says that 100,000 cards take about five, and about three times as long with separate plates, and that the time grows about in step with the job.

**What it did:** `tmp/main job.txt` took 120 s on four idle cores. With `plate price = 160` in place of the two prices it took 3.4 s, so that's 35 times as long.

| Cards (`decks` times 50) | 300 | 25,000 | 50,000 | 100,000 | 200,000 |
|-|-|-|-|-|-|
| Time | 4 s | 16 s | 36 s | 120 s | stopped at 380 s |

### For the owner to decide
These keep to the written rules, but each exits with 0 and no warning, and could spoil an order. They're edits to examples/emberfall.txt.

1. **Checking deck sizes doesn't catch every slip.** It does show `6 x Spark, 4x Cinder`, as 27 cards in place of 31. But every size is still right after these:
   - `1 x Diamond, stock Foil` prints the foil card on linen.
   - `finish = holographic foil, minimum run: 1000`, in place of Foil's two lines, orders a run of 825.
2. **A file that's cut short can still be a job.** Cut just before `[pledge Shop]`, it makes 1,699 Base decks in place of 1,849. The plan doesn't list the pledges that it read, so only the number of decks shows it.
3. **A back's capitals matter, unlike a name's.** With Linen's plates at 90 and 70, `back = ember` in Frostbound makes a second back, and the cost goes from 3,190.95 to 3,202.35.

### What was tried
- **2,328 generated jobs** at `--effort 1`, with up to three stocks and 300 cards, sheets from 1 x 1 to 50 x 50, free plates and sheets, and prices, breaks, steps and minimums up to a billion. A checker written for this review followed each printed plan: quantities, backs, piles, shared plates, runs, bills and totals. Each job was planned with and without `fill blanks` and compared with the ticket's rule, and also without its savings, where the summed plate price was allowed. All agreed.
- **81 jobs for cheapness,** against a known plan with no waste, or against planning each deck alone and planning on stricter terms. None cost as much as 1% more.
- **About 30 large or lopsided jobs for speed,** up to 100,000 cards, 2,500 positions, 900,000 listed copies and a back for every card. Apart from the bug, each took under 20 s.
- **About 90 odd job files:** ways to write a number, Unicode names and spaces, line ends, slips, repeated settings, an empty job, the same job twice, and a plan fed back in. Also a link, a pipe, a folder, a missing file and a full disk. Each was read or refused as README.md and NOTES.md allow.

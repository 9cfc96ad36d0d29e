# Notes

## Rules that must always hold
1. No backer goes short: every card is printed in at least the quantity that pledges and spares require.
2. The surplus is exact: it's what the layouts and run lengths yield, less what's needed.
3. Each back lands behind its own front when the sheet is turned, even on a back plate that layouts share.
4. Cards that need different paper or finishes never share a sheet. Two stocks share no sheet and no plate, even if their paper and finish read the same, since their cards may differ in size.
5. The printer can run every layout: it fits the sheet, and its run is a length that the printer takes.
6. The cost is exactly what the quote charges, which is each plate once and each run at its own price, and the creator is never shown a cheaper plan than the one that was chosen.
7. Following the sorting instructions puts every pile with its own card and deck.
8. Every stock that a job names is one that it defines, or the job is refused.
9. If one card's line, written as `4 x Cinder`, runs onto the end of a card's name or a back, the job is refused, and there's never a plan without that card.
10. No layout would cost less at a longer run that the printer takes.
11. A stock with `fill blanks = yes` has no blank left, and no other stock is filled. Filling is free and moves no card: the runs, the numbers of plates, the costs, BEST FOUND and BILL are as they'd be without it.
12. With separate plates and up to four boxes on a stock, giving each box its own stock on the same terms never saves anything at the same effort. This rule wins over speed.
13. A job with two backs that clash is refused.

## Other rules

### Reading a job
- The names of stocks, decks, cards and pledges are compared without regard to case.
- The same name in two decks is two cards, never pooled.
- A name that's listed twice, an unknown setting and a setting below a section's list are mistakes.
- A front or back plate price alongside `plate price` is a mistake at the `plate price` line. Otherwise one without the other is a mistake at the stock's heading.
- A break's length is written like any other count, with no commas. Lengths are compared as numbers, so `from 01000` repeats `from 1000`.
- A break may lie below the minimum run or between two steps, and may leave the price as it was.
- The spaces around a back's name are no part of its spelling, but a tab inside it is, and clashes with a space there. The earlier line that a clash gives is the first with that back.
- In README.md's rule on slips, a digit is 0 to 9, as in a count. A space is any Unicode space, such as a no-break one, and a letter is one of any alphabet, with its accents.
- Lines end with LF or CR LF. Any other line break within a line is a mistake, even in a comment.
- Prices have up to four decimal places and no currency, and costs are never rounded. The spoilage allowance has up to two places, and is at most 100%.
- To keep the arithmetic exact and the memory small, a count, a price and the number needed of one card are each at most 1,000,000,000, and a sheet has at most 50 columns and 50 rows.

### Planning
- A deck with no backers and no spares isn't printed, and the plan says so.
- The number that puts a deck in a box includes its spares, and isn't rounded to the run step. A deck with cards on two stocks is in a box on each.
- There are never two back plates where one has room to serve the layouts of both, even if they're free.
- Before any blanks are filled, a shared plate has every b1, then every b2 and so on, behind the front's positions in reading order. A layout's cards take the first positions with their back, in card order.
- Back plates are numbered through the whole plan, in order of first use.
- When a sheet is turned top to bottom, its backs are printed upside down, so that a cut card is upright on both sides when it's turned like a page.

// Looks for the cheapest layouts for one stock, as if it had no breaks and shared no plates.
//
// With a given number of layouts, the cheapest draft is then the one with the fewest sheets, so
// that's its score.
import random { Rng }
import ./budget { Budget }
import ./draft { Draft }
import ./ladder { Ladder, Move, Proposal, Scored }
import ./pattern { Need, Pattern, Press, total_run }
import ./quote { Cost }
import ./rework { rework }
import ./sheet_gap { SheetGap }

// The budget grows with the problem, up to this many cards and positions.
const largest_budgeted_size = 1_000

pub fn budgeted_size(press: Press, needs: [Need]) -> Int {
  min(needs.size + press.positions, largest_budgeted_size)
}

// The sheets that a move may add, as a share of an average run.
fn allowance(draft: Draft, tolerance: F64) -> Int {
  count = draft.patterns.size
  (tolerance * F64(draft.sheets) / F64(count * count)).to_int() else panic("it's a share of an Int")
}

// `ample_sheets` is more than any sensible draft has.
fn propose(
  press: Press,
  ample_sheets: Int,
  move: Move,
  edit rng: Rng,
  edit budget: Budget,
) -> Proposal? {
  draft = move.start.draft
  kept = draft.sheets - total_run(move.previous)
  ceiling = move.ceiling(budget, edit rng, tolerance => allowance(draft, tolerance))
  gap = SheetGap {
    press,
    count: move.added_count,
    most_sheets: Int(ceiling else ample_sheets) - kept,
  }

  added = try rework(gap, move.needs(), move.previous, edit rng, edit budget)
  Proposal { score: kept + total_run(added), added }
}

// Returns the best layouts that were found for each of a few numbers of layouts, among them the
// cheapest. `cost` takes a number of layouts and a number of sheets.
pub fn search(
  press: Press,
  needs: [Need],
  work_per_card: Int,
  seed: Int,
  cost: fn(Int, Int) -> Cost,
) -> List<List<Pattern>> {
  require not needs.is_empty()

  start = Draft(needs, press.fewest_layouts(needs))
  ample_sheets = needs.sum(need => need.count + press.minimum_run) + press.minimum_run
  var ladder = Ladder(press, needs, Scored { score: start.sheets, draft: start })
  ladder.climb(
    work_per_card * budgeted_size(press, needs),
    seed,
    one => cost(one.draft.patterns.size, one.draft.sheets),
    (move, rng, budget) => propose(press, ample_sheets, move, edit rng, edit budget),
  )

  ladder.best_ways(draft => draft.tidied(press))
}

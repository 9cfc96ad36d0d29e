// Looks for the cheapest layouts for one stock.
//
// With a given number of layouts, the cheapest draft is the one with the fewest sheets. So the
// search keeps a draft for the number of layouts that's cheapest so far, for one fewer, and for one
// and two more, since two more can pay where one doesn't. Each step reworks a few layouts of one
// draft, either to improve it or to give a neighbor a better one.
import random { Rng }
import ./budget { Budget, work_per_move, work_to_copy }
import ./draft { Draft }
import ./pattern { Need, Pattern, Press }
import ./quote { Cost }
import ./rework { rework }

// The budget grows with the problem, up to this many cards and positions.
const largest_budgeted_size = 1_000

pub fn budgeted_size(press: Press, needs: [Need]) -> Int {
  min(needs.size + press.positions, largest_budgeted_size)
}

// At first, a step may add some sheets, so as not to get stuck. It may add up to this share of an
// average run, divided among the layouts, or else a draft with many would drift far from its best.
const first_tolerance = 0.8

// The drafts that have one number of layouts.
type Rung { current: Draft, best: Draft }

type Search {
  press: Press,
  rungs: Map<Int, Rung>,
  rng: Rng,
  budget: Budget,
  ample_sheets: Int,  // It's more than any sensible draft has.
}

// Favors a layout that wastes a lot, and others with like runs, which have most to gain from it.
pub fn choose_layouts(draft: Draft, press: Press, wanted: Int, edit rng: Rng) -> List<Int> {
  layout_count = draft.patterns.size
  drawn = List.filled_by(rng.between(1, 8), _ => rng.below(layout_count))
  first = drawn.max_by(index => draft.waste(index, press)) else panic("at least one was drawn")

  reach = if rng.chance(0.9) { wanted + 1 } else { layout_count }
  var chosen: List<Int> = [first]
  while chosen.size < wanted {
    chosen.push_unique(rng.between(max(first - reach, 0), min(first + reach, layout_count - 1)))
  }

  rng.shuffle(edit chosen)
  chosen
}

// The numbers of layouts that a step goes from and to.
pub fn choose_rungs(cheapest: Int, fewest: Int, edit rng: Rng) -> (Int, Int) {
  to = max(cheapest + [-1, -1, 0, 0, 0, 0, 1, 1, 2][rng.below(9)], fewest)
  (to + [-1, 0, 0, 0, 1][rng.below(5)], to)
}

// How many new layouts a step makes.
pub fn choose_size(edit rng: Rng) -> Int { [1, 2, 2, 3, 3, 3, 3, 4][rng.below(8)] }

pub fn tolerance(budget: Budget, edit rng: Rng) -> F64 {
  budget.tapered(first_tolerance) * rng.float() * rng.float()
}

// The most sheets that a step from one rung to another may end with.
fn Search.ceiling(edit self, from: Int, to: Int) -> Int {
  sheets = @rungs.get(to)?.current.sheets else return @ample_sheets
  if from != to { return sheets - 1 }

  share = tolerance(@budget, edit @rng)
  sheets + ((share * F64(sheets) / F64(to * to)).to_int() else panic("it's a share of an Int"))
}

// Tries to turn the draft that has `from` layouts into a good one with `to`.
fn Search.step(edit self, from: Int, to: Int) {
  added_count = choose_size(edit @rng)
  removed_count = added_count + from - to
  if not @rungs.has(from) or not (1 <= removed_count <= from) { return }

  removed = choose_layouts(@rungs[from].current, @press, removed_count, edit @rng)
  ceiling = @ceiling(from, to)
  draft = @rungs[from].current
  previous = removed.map(index => draft.patterns[index])
  most_sheets = ceiling - draft.sheets + previous.sum(one => one.run)
  needs = draft.needs_without(removed)
  added =
    rework(@press, needs, previous, added_count, most_sheets, edit @rng, edit @budget) else return

  var next = copy draft
  @budget.spend(work_to_copy(from))
  next.replace(removed, added)
  edit rung = @rungs.get_or_insert_by(to, () => Rung { current: next, best: next })
  if next.sheets < rung.best.sheets { rung.best = next }
  rung.current = next
}

// Returns the best layouts that were found for each of a few numbers of layouts, among them the
// cheapest. `cost` takes a number of layouts and a number of sheets.
pub fn search(
  press: Press,
  needs: [Need],
  work_per_card: Int,
  seed: Int,
  cost: fn(Int, Int) -> Cost,
) -> List<List<Pattern>> {
  require not needs.is_empty()

  start = Draft(needs, press.fewest_layouts(needs))
  fewest = start.patterns.size
  work = work_per_card * budgeted_size(press, needs)
  var state = Search {
    press,
    rungs: Map.of_pairs([(fewest, Rung { current: start, best: start })]),
    rng: random.new(seed),
    budget: Budget(work),
    ample_sheets: needs.sum(need => need.count + press.minimum_run) + press.minimum_run,
  }

  var cheapest = fewest
  while not state.budget.is_spent() {
    (from, to) = choose_rungs(cheapest, fewest, edit state.rng)
    state.step(from, to)
    state.budget.spend(work_per_move)

    costs = state.rungs.map((count, rung) => (cost(count, rung.best.sheets), count))
    cheapest = costs.min()?.1 else panic("the cheapest rung is always kept")
    state.rungs.retain((count, _) => cheapest - 1 <= count <= cheapest + 2)
  }

  state.rungs.map((_, rung) => rung.best.tidied(press))
}

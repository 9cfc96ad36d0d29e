// Directs the searches for one stock. A way is a list of layouts that covers the stock's needs.
import parallel
import random
import ./batch { Batch }
import ./choice { Candidate }
import ./contest { run_contest }
import ./draft { Draft }
import ./pattern { Need, Pattern }
import ./quote { Cost, plates_cost }
import ./search { budgeted_size, search }
import ./sharing
import ./starts { by_backs }

// How long to search. The time grows in step with it.
pub type Effort = Int where 1 <= it <= 1_000_000

const work_per_effort = 40_000

// One search can get stuck, so several run side by side. Their number is fixed, and not the number
// of cores, so that a job gets the same plan on every machine.
const seeds = [0, 1, 2, 3]

// The plain way takes memory for each copy of a card, and one line can ask for a billion.
const most_plain_copies = 1_000_000

// How many starts are drawn for a stock whose back plates can differ.
const drawn_starts = 24

// The most boxes that are also planned apart, since each takes a search of its own.
const most_boxes = 4

// `steps` is the total of the runs, in the printer's run steps.
fn cost_without_savings(batch: Batch, layout_count: Int, steps: Int) -> Cost {
  plates_cost(batch.terms, layout_count, layout_count)
    + i128(steps * batch.terms.run_step) * batch.terms.sheet_price.units
}

// Gives each copy of a card its own position, in order of quantity, as a creator would by hand.
// That wastes nothing when decks fill their sheets, and the search can miss it.
fn plain_way(batch: Batch) -> List<Pattern>? {
  press = batch.pricing.press
  Draft(batch.needs, press.fewest_layouts(try batch.shares(most_plain_copies))).tidied(press)
}

// Each round of a contest gets a third as much work as the searches before it had.
fn work_per_round(batch: Batch, effort: Effort) -> Int {
  seeds.size * effort * work_per_effort * budgeted_size(batch.pricing.press, batch.needs) / 3
}

// The contest that joins the boxes gets an eighth of that. It has one start, in which each box is
// well planned already, so it only has to find where they should share.
fn work_per_joining_round(batch: Batch, effort: Effort) -> Int { work_per_round(batch, effort) / 8 }

// Goes on from the ways that were found without breaks or shared plates. They stay in the running,
// so that a real quote never makes a plan dearer.
fn with_savings(batch: Batch, ways: [List<Pattern>], effort: Effort) -> List<List<Pattern>> {
  var starts = ways.map(way => sharing.with_own_plates(way)), rng = random.new(0)
  if batch.pricing.back_count > 1 {
    shares = batch.shares(most_plain_copies) else batch.needs
    for _ in 0..drawn_starts / 2 {
      starts.push(by_backs(batch.pricing, shares, edit rng))
      starts.push(by_backs(batch.pricing, batch.needs, edit rng))
    }
  }

  settled = parallel.map(starts, way => batch.pricing.settled(batch.needs, way))
  run_contest(batch.pricing, batch.needs, settled, work_per_round(batch, effort))
}

// Searches all of the cards at once, whichever boxes they're in.
fn ways_together(batch: Batch, effort: Effort) -> List<List<Pattern>> {
  searches = parallel.map(seeds, seed => {
    search(
      batch.pricing.press,
      batch.needs,
      effort * work_per_effort,
      seed,
      (count, steps) => cost_without_savings(batch, count, steps),
    )
  })

  var found = searches.flat_map(each_search => each_search)
  if plain_way(batch) is some(way) { found.push(way) }
  if batch.terms.has_savings() { with_savings(batch, found, effort) } else { found }
}

// Joins the ways that the boxes would get on stocks of their own, if they're to be planned apart.
// To save time, it returns none as soon as those are sure to cost at least `to_beat`.
fn way_apart(batch: Batch, effort: Effort, to_beat: Cost) -> List<Pattern>? {
  boxes = try batch.boxes(most_boxes)
  var costs = boxes.map(box => box.pricing.least_cost(box.needs)), joined = List<Pattern>()
  for at, box in boxes {
    if costs.sum() >= to_beat { return none }

    way = box.pricing.ranked(ways_together(box, effort))[0]
    costs[at] = box.pricing.cost(way)
    first_plate = sharing.plate_count(joined)
    for one in way {
      cards = one.cards.map(card => batch.place_of(box.cards[card]))
      joined.push(Pattern { run: one.run, cards, plate: first_plate + one.plate })
    }
  }

  batch.pricing.settled(batch.needs, joined)
}

// A search of all the cards can miss the back plates that suit each box. So a short one starts from
// the boxes apart, and lets them share where that pays. Its ways are added if it does better.
fn with_boxes_apart(
  batch: Batch,
  take ways: List<List<Pattern>>,
  effort: Effort,
) -> List<List<Pattern>> {
  pricing = batch.pricing
  to_beat = ways.map(way => pricing.cost(way)).min() else panic("a search always finds a way")
  start = way_apart(batch, effort, to_beat) else return ways
  found = run_contest(pricing, batch.needs, [start], work_per_joining_round(batch, effort))
  if found.any(way => pricing.cost(way) < to_beat) { ways.append(found) }
  ways
}

// Keeps the best way for each number of layouts, with the fewest first. A way with more layouts is
// left out unless it saves something.
fn worth_showing(batch: Batch, take found: List<List<Pattern>>) -> List<List<Pattern>> {
  var ways = List<List<Pattern>>(), shown = List<Candidate>()
  cheapest = batch.pricing.cheapest_of_each_size(found)
  for way in take cheapest {
    candidate = batch.pricing.candidate(way)
    if not candidate.is_worth_showing(batch.terms, shown) { continue }
    shown.push(candidate)
    ways.push(way)
  }

  ways
}

// Returns the ways that the report compares, among them the cheapest that was found.
pub fn ways_to_print(batch: Batch, effort: Effort) -> List<List<Pattern>> {
  if batch.needs.is_empty() { return [] }

  var found = ways_together(batch, effort)
  if batch.terms.back_plate_price is not none { found = with_boxes_apart(batch, found, effort) }
  worth_showing(batch, found)
}

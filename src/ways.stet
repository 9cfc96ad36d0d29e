// Directs the searches for one stock. A way is a list of layouts that covers the stock's needs.
import parallel
import random
import ./batch { Batch }
import ./choice { Candidate }
import ./contest { run_contest }
import ./draft { Draft }
import ./pattern { Need, Pattern }
import ./quote { Cost, plates_cost }
import ./search { budgeted_size, search }
import ./sharing
import ./starts { by_backs }

// How long to search. The time grows in step with it.
pub type Effort = Int where 1 <= it <= 1_000_000

const work_per_effort = 40_000

// One search can get stuck, so several run side by side. Their number is fixed, and not the number
// of cores, so that a job gets the same plan on every machine.
const seeds = [0, 1, 2, 3]

// The plain way takes memory for each copy of a card, and one line can ask for a billion.
const most_plain_copies = 1_000_000

// How many starts are drawn for a stock whose back plates can differ.
const drawn_starts = 24

fn cost_without_savings(batch: Batch, layout_count: Int, steps: Int) -> Cost {
  plates_cost(batch.terms, layout_count, layout_count)
    + i128(steps * batch.terms.run_step) * batch.terms.sheet_price.units
}

// Splits each card's need among its copies.
fn shares_of(batch: Batch) -> List<Need>? {
  if batch.copies.sum() > most_plain_copies { return none }

  var shares = List<Need>()
  for card, copies in batch.copies {
    shares.grow_by(copies, Need { card, count: batch.needs[card].count.ceil_div(copies) })
  }

  shares
}

// Gives each copy of a card its own position, in order of quantity, as a creator would by hand.
// That wastes nothing when decks fill their sheets, and the search can miss it.
fn plain_way(batch: Batch) -> List<Pattern>? {
  Draft(batch.needs, batch.pricing.press.fewest_layouts(try shares_of(batch)))
    .tidied(batch.pricing.press)
}

// Each round of a contest gets a third as much work as the searches before it had.
fn work_per_round(batch: Batch, effort: Effort) -> Int {
  seeds.size * effort * work_per_effort * budgeted_size(batch.pricing.press, batch.needs) / 3
}

// Goes on from the ways that were found without breaks or shared plates. They stay in the running,
// so that a real quote never makes a plan dearer.
fn with_savings(batch: Batch, ways: [List<Pattern>], effort: Effort) -> List<List<Pattern>> {
  var starts = ways.map(way => sharing.with_own_plates(way)), rng = random.new(0)
  if batch.pricing.back_count > 1 {
    shares = shares_of(batch) else batch.needs
    for _ in 0..drawn_starts / 2 {
      starts.push(by_backs(batch.pricing, shares, edit rng))
      starts.push(by_backs(batch.pricing, batch.needs, edit rng))
    }
  }

  work = work_per_round(batch, effort)
  run_contest(
    batch.pricing,
    batch.needs,
    parallel.map(starts, way => batch.pricing.settled(batch.needs, way)),
    work,
  )
}

// Joins the ways that the boxes would get on stocks of their own. To save time, it returns none as
// soon as those are sure to cost at least `to_beat`.
fn apart(batch: Batch, boxes: [Batch], effort: Effort, to_beat: Cost) -> List<Pattern>? {
  var costs = boxes.map(box => box.pricing.least_cost(box.needs)), joined = List<Pattern>()
  for at, box in boxes {
    if costs.sum() >= to_beat { return none }

    way = box.pricing.ranked(ways_to_print(box, [], effort))[0]
    costs[at] = box.pricing.cost(way)
    first_plate = sharing.plate_count(joined)
    for one in way {
      cards =
        one.cards.map(card => Size(batch.cards.partition_point(other => other < box.cards[card])))
      joined.push(Pattern { run: one.run, cards, plate: first_plate + one.plate })
    }
  }

  batch.pricing.settled(batch.needs, joined)
}

// A search of all the cards can miss the back plates that suit each box. So a short one starts from
// the boxes apart, and lets them share where that pays. Its ways are added if it does better.
fn with_boxes_apart(
  batch: Batch,
  take ways: List<List<Pattern>>,
  boxes: [Batch],
  effort: Effort,
) -> List<List<Pattern>> {
  to_beat = ways.map(way => batch.pricing.cost(way)).min() else panic("a search always finds a way")
  start = apart(batch, boxes, effort, to_beat) else return ways
  found = run_contest(batch.pricing, batch.needs, [start], work_per_round(batch, effort) / 8)
  if found.any(way => batch.pricing.cost(way) < to_beat) { ways.append(found) }
  ways
}

// Returns the best that was found for each number of layouts, with the fewest first. A way with
// more layouts is left out unless it saves something.
pub fn ways_to_print(batch: Batch, boxes: [Batch], effort: Effort) -> List<List<Pattern>> {
  if batch.needs.is_empty() { return [] }

  searches = parallel.map(seeds, seed => {
    search(
      batch.pricing.press,
      batch.needs,
      effort * work_per_effort,
      seed,
      (count, steps) => cost_without_savings(batch, count, steps),
    )
  })

  var found = searches.flat_map(each_search => each_search)
  if plain_way(batch) is some(way) { found.push(way) }
  if batch.terms.has_savings() { found = with_savings(batch, found, effort) }
  if not boxes.is_empty() { found = with_boxes_apart(batch, found, boxes, effort) }

  var ways = List<List<Pattern>>(), shown = List<Candidate>()
  found = batch.pricing.cheapest_of_each_size(found)
  for way in take found {
    candidate = batch.pricing.candidate(way)
    if not candidate.is_worth_showing(batch.terms, shown) { continue }
    shown.push(candidate)
    ways.push(way)
  }

  ways
}

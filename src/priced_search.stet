// Makes a way to print one stock cheaper, at the real prices of its runs and back plates.
//
// A draft's score is how much more it weighs than the one that the search began with. Each move
// first chooses the back plates of its new layouts, which leaves a known amount to spend on their
// runs.
import random { Rng }
import ./budget { Budget, work_to_find_rooms }
import ./draft { Draft }
import ./ladder { Ladder, Move, Proposal, Scored }
import ./pattern { Need, Pattern }
import ./priced_gap { PricedGap }
import ./pricing { Pricing, Weight, weight_of }
import ./rework { rework }
import ./room { Room }

// What some layouts weigh, with any back plates that aren't paid for already.
fn weigh(pricing: Pricing, layouts: [Pattern], paid_for: [Size]) -> Weight {
  plates_weight(pricing, layouts.map(one => one.plate), paid_for)
    + layouts.sum(one => pricing.weight(one.run))
}

// `plates` has the back plate of each layout.
fn plates_weight(pricing: Pricing, plates: [Size], paid_for: [Size]) -> Weight {
  fronts = weight_of(pricing.quote.stock.plate_price) * plates.size
  price = pricing.quote.stock.back_plate_price else return fronts
  fronts + weight_of(price) * Set.of(plates).count(plate => not paid_for.has(plate))
}

// A new layout mostly stays on the plate of the one that it replaces.
fn choose_plates(draft: Draft, previous: [Pattern], count: Int, edit rng: Rng) -> List<Size> {
  unused = 1 + (draft.patterns.map(one => one.plate).max() else 0)
  List.filled_by(count, at => match rng.below(6) {
    0 => unused + rng.below(2)
    1 => draft.patterns[rng.below(draft.patterns.size)].plate
    2 => previous[rng.below(previous.size)].plate
    else => previous[at % previous.size].plate
  })
}

// Returns the room on each of `plates` once some layouts are removed, and which of those plates and
// the removed layouts' are still in use.
fn plates_without(
  pricing: Pricing,
  draft: Draft,
  removed: [Int],
  plates: [Size],
) -> (List<Room>, List<Size>) {
  var involved = List<Size>()
  for plate in plates + removed.map(index => draft.patterns[index].plate) {
    involved.push_unique(plate)
  }

  var rooms = plates.map(plate => Room(pricing, plate)), in_use = List<Size>()
  for index, one in draft.patterns {
    if not involved.has(one.plate) or removed.has(index) { continue }
    in_use.push_unique(one.plate)

    // A draft's layouts fit their plates, so one that's full already serves the rest.
    for edit room in rooms {
      if room.free > 0 { room.serve(pricing, one) }
    }
  }

  (rooms, in_use)
}

// The weight that a move may add, as a share of the first run that it removes.
fn allowance(pricing: Pricing, move: Move, tolerance: F64) -> Weight {
  // This search's start is good already, so it does best with a quarter of the usual tolerance.
  share = tolerance / F64(4 * move.start.draft.patterns.size)
  millionths = (share * 1e6).to_int() else panic("it's a share")
  pricing.weight(move.previous[0].run) / 1_000_000 * millionths
}

fn propose(pricing: Pricing, move: Move, edit rng: Rng, edit budget: Budget) -> Proposal? {
  draft = move.start.draft
  plates = if pricing.back_count == 1 {
    List.filled(move.added_count, Size(0))
  } else {
    choose_plates(draft, move.previous, move.added_count, edit rng)
  }

  (rooms, paid_for) = plates_without(pricing, draft, move.removed, plates)
  budget.spend(work_to_find_rooms(draft.patterns.size, pricing.press.positions))
  kept = move.start.score - weigh(pricing, move.previous, paid_for)
  ceiling = move.ceiling(budget, edit rng, tolerance => allowance(pricing, move, tolerance))
  most = if ceiling is some(highest) {
    highest - kept - plates_weight(pricing, plates, paid_for)
  } else {
    pricing.weight(pricing.longest_run()) * move.added_count
  }

  gap = PricedGap { pricing, rooms, most }
  added = try rework(gap, move.needs(), move.previous, edit rng, edit budget)
  Proposal { score: kept + weigh(pricing, added, paid_for), added }
}

// Returns the best way that was found for each of a few numbers of layouts. The cheapest of them
// costs no more than `start`.
pub fn improve(
  pricing: Pricing,
  needs: [Need],
  start: [Pattern],
  work: Int,
  seed: Int,
) -> List<List<Pattern>> {
  var ladder = Ladder(pricing.press, needs, Scored { draft: Draft(needs, start), score: 0 })
  ladder.climb(
    work,
    seed,
    one => one.score,
    (move, rng, budget) => propose(pricing, move, edit rng, edit budget),
  )

  ladder.best_ways(draft => pricing.settled(needs, draft.patterns))
}

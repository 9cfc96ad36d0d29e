// Makes a way to print one stock cheaper, at the real prices of its runs and back plates.
//
// It takes the same kind of steps as search.stet. Each one first chooses the back plates of its new
// layouts, which leaves a known amount to spend on their runs.
import random { Rng }
import ./budget { Budget, work_per_move, work_to_copy, work_to_find_rooms }
import ./draft { Draft }
import ./pattern { Need, Pattern }
import ./priced_rework { rework }
import ./pricing { Pricing, Weight, weight_of }
import ./room { Room }
import ./search { choose_layouts, choose_rungs, choose_size, tolerance }

// `excess` is how much more the draft weighs than the one that the search began with.
data Weighed { draft: Draft, excess: Weight }

// The drafts that have one number of layouts.
type Rung { current: Weighed, best: Weighed }

type Search { pricing: read Pricing, rungs: Map<Int, Rung>, rng: Rng, budget: Budget }

// What some layouts weigh, with any back plates that aren't paid for already.
fn weigh(pricing: Pricing, layouts: [Pattern], paid_for: [Size]) -> Weight {
  plates_weight(pricing, layouts.map(one => one.plate), paid_for)
    + layouts.sum(one => pricing.weight(one.run))
}

// `plates` has the back plate of each layout.
fn plates_weight(pricing: Pricing, plates: [Size], paid_for: [Size]) -> Weight {
  fronts = weight_of(pricing.quote.stock.plate_price) * plates.size
  price = pricing.quote.stock.back_plate_price else return fronts
  fronts + weight_of(price) * Set.of(plates).count(plate => not paid_for.has(plate))
}

// A new layout mostly stays on the plate of the one that it replaces.
fn choose_plates(draft: Draft, previous: [Pattern], count: Int, edit rng: Rng) -> List<Size> {
  unused = 1 + (draft.patterns.map(one => one.plate).max() else 0)
  List.filled_by(count, at => match rng.below(6) {
    0 => unused + rng.below(2)
    1 => draft.patterns[rng.below(draft.patterns.size)].plate
    2 => previous[rng.below(previous.size)].plate
    else => previous[at % previous.size].plate
  })
}

// Returns the room on each of `plates` once some layouts are removed, and which of those plates and
// the removed layouts' are still in use.
fn plates_without(
  pricing: Pricing,
  draft: Draft,
  removed: [Int],
  plates: [Size],
) -> (List<Room>, List<Size>) {
  var involved = List<Size>()
  for plate in plates + removed.map(index => draft.patterns[index].plate) {
    involved.push_unique(plate)
  }

  var rooms = plates.map(plate => Room(pricing, plate)), in_use = List<Size>()
  for index, one in draft.patterns {
    if not involved.has(one.plate) or removed.has(index) { continue }
    in_use.push_unique(one.plate)

    // A draft's layouts fit their plates, so one that's full already serves the rest.
    for edit room in rooms {
      if room.free > 0 { room.serve(pricing, one) }
    }
  }

  (rooms, in_use)
}

// The most excess that a step from one rung to another may end with, or none if there's no limit.
fn Search.ceiling(edit self, from: Int, to: Int, previous: [Pattern]) -> Weight? {
  excess = try @rungs.get(to)?.current.excess
  if from != to { return excess - 1 }

  // Its start is good already, so it does best with a quarter of the usual tolerance.
  share = tolerance(@budget, edit @rng) / F64(4 * to)
  millionths = (share * 1e6).to_int() else panic("it's a share")
  excess + @pricing.weight(previous[0].run) / 1_000_000 * millionths
}

// Tries to turn the draft that has `from` layouts into a good one with `to`.
fn Search.step(edit self, from: Int, to: Int) {
  added_count = choose_size(edit @rng)
  removed_count = added_count + from - to
  if not @rungs.has(from) or not (1 <= removed_count <= from) { return }

  draft = @rungs[from].current.draft
  removed = choose_layouts(draft, @pricing.press, removed_count, edit @rng)
  previous = removed.map(index => draft.patterns[index])
  plates = if @pricing.back_count == 1 {
    List.filled(added_count, Size(0))
  } else {
    choose_plates(draft, previous, added_count, edit @rng)
  }

  (rooms, paid_for) = plates_without(@pricing, draft, removed, plates)
  @budget.spend(work_to_find_rooms(from, @pricing.press.positions))
  kept = @rungs[from].current.excess - weigh(@pricing, previous, paid_for)
  needs = draft.needs_without(removed)
  most = if @ceiling(from, to, previous) is some(ceiling) {
    ceiling - kept - plates_weight(@pricing, plates, paid_for)
  } else {
    @pricing.weight(@pricing.longest_run()) * added_count
  }

  added = rework(@pricing, needs, previous, rooms, most, edit @rng, edit @budget) else return
  var next = Weighed {
    draft: @rungs[from].current.draft,
    excess: kept + weigh(@pricing, added, paid_for),
  }

  @budget.spend(work_to_copy(from))
  next.draft.replace(removed, added)
  edit rung = @rungs.get_or_insert_by(to, () => Rung { current: next, best: next })
  if next.excess < rung.best.excess { rung.best = next }
  rung.current = next
}

// Returns the best way that was found for each of a few numbers of layouts. The cheapest of them
// costs no more than `start`.
pub fn improve(
  pricing: Pricing,
  needs: [Need],
  start: [Pattern],
  work: Int,
  seed: Int,
) -> List<List<Pattern>> {
  first = Weighed { draft: Draft(needs, start), excess: 0 }
  var state = Search {
    pricing,
    rungs: Map.of_pairs([(start.size, Rung { current: first, best: first })]),
    rng: random.new(seed),
    budget: Budget(work),
  }

  var cheapest = start.size
  while not state.budget.is_spent() {
    (from, to) =
      choose_rungs(cheapest, needs.size.ceil_div(pricing.press.positions), edit state.rng)
    state.step(from, to)
    state.budget.spend(work_per_move)

    weights = state.rungs.map((count, rung) => (rung.best.excess, count))
    cheapest = weights.min()?.1 else panic("the cheapest rung is always kept")
    state.rungs.retain((count, _) => cheapest - 1 <= count <= cheapest + 2)
  }

  state.rungs.map((_, rung) => pricing.settled(needs, rung.best.draft.patterns))
}

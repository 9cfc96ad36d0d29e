// What a back plate leaves for one more layout, once its other layouts have their backs.
import ./budget { Budget, work_to_try_run }
import ./pattern { Need, Pattern }
import ./pricing { Pricing }

// For each back's rank, `held` has how many times the plate holds it. Any back may take one of the
// `free` positions.
pub data Room { plate: Size, held: List<Int>, free: Int }

pub fn Room.new(pricing: Pricing, plate: Size) -> Room {
  Room { plate, held: List.filled(pricing.back_count, 0), free: pricing.press.positions }
}

// Makes the plate serve a layout, if that's one which uses it.
pub fn Room.serve(edit self, pricing: Pricing, layout: Pattern) {
  if layout.plate != @plate { return }

  // Each card borrows a position from its back, and takes a free one if there's none left.
  for card in layout.cards {
    edit held = @held[pricing.back_ranks[card]]
    if held > 0 { held -= 1 } else { @free -= 1 }
  }

  for card in layout.cards { @held[pricing.back_ranks[card]] += 1 }
}

// How many free positions it takes to have `count` of one back.
pub fn Room.extra(self, back: Size, count: Int) -> Int { max(count - @held[back], 0) }

// Returns the cheapest layout on this plate that covers the needs, if a run of `longest` can.
pub fn Room.one_layout(
  self,
  pricing: Pricing,
  needs: [Need],
  longest: Int,
  edit budget: Budget,
) -> Pattern? {
  by_back = needs.sorted_by(need => pricing.back_ranks[need.card])
  if longest < pricing.press.minimum_run or not @fits(pricing, by_back, longest) { return none }

  var low = pricing.press.minimum_run, high = longest
  while low < high {
    budget.spend(work_to_try_run(needs.size))
    middle = low + (high - low) / 2
    if @fits(pricing, by_back, middle) { high = middle } else { low = middle + 1 }
  }

  run = pricing.lengthened(low)
  var cards = List<Size>()
  for need in needs { cards.grow_by(need.count.ceil_div(run), need.card) }
  Pattern { run, cards, plate: @plate }
}

fn Room.fits(self, pricing: Pricing, by_back: [Need], run: Int) -> Bool {
  var taken = 0
  for alike in by_back.chunks_by(need => pricing.back_ranks[need.card]) {
    taken += @extra(pricing.back_ranks[alike[0].card], alike.sum(need => need.count.ceil_div(run)))
  }

  taken <= @free
}

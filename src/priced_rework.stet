// Proposes new layouts in place of a few old ones, as rework.stet does, but on given back plates
// and with the runs at their real prices.
import random { Rng }
import ./budget { Budget, work_to_group, work_to_rework }
import ./pattern { Need, Pattern, Press }
import ./priced_pair { cheapest_pair }
import ./pricing { Pricing, Weight }
import ./rework { any_size, fill, nudged, run_to_suit, still_needed }
import ./room { Room }

// Fills the positions that the plate has for each back, and then its free ones.
fn fill_room(pricing: Pricing, room: Room, needs: [Need], run: Int, tolerance: Int) -> Pattern {
  var layout = Pattern { run, cards: [], plate: room.plate }
  for back, alike in needs.group_by(need => pricing.backs[need.card]) {
    if room.held[back] == 0 { continue }
    press = Press { ..pricing.press, positions: room.held[back] }
    layout.cards.append(fill(press, alike, run, tolerance).cards)
  }

  if room.free > 0 {
    press = Press { ..pricing.press, positions: room.free }
    layout.cards.append(fill(press, still_needed(needs, layout), run, tolerance).cards)
  }

  layout
}

// The guess may be too much for the plate.
fn guess(pricing: Pricing, room: Room, needs: [Need], previous: Pattern, edit rng: Rng) -> Pattern {
  var run = nudged(previous.run, edit rng)
  if rng.chance(0.4) and rng.choice(pricing.quote.bargains) is some(sheets) {
    run = sheets / pricing.quote.stock.run_step
  }

  if needs.is_empty() or rng.chance(0.2) {
    return Pattern { run: pricing.lengthened(run), cards: previous.cards, plate: room.plate }
  }

  var order = copy needs
  rng.shuffle(edit order)
  if rng.chance(0.6) { run = run_to_suit(order[0], previous.run, edit rng) }
  run = pricing.lengthened(run)
  if rng.chance(0.5) { order.sort_by(need => -need.count) }
  fill_room(pricing, room, order, run, any_size(run, edit rng))
}

// Tries to cover the needs with a layout for each room, whose runs weigh at most `most` in all. The
// guesses start from the `previous` layouts, of which there has to be one for all but two rooms.
pub fn rework(
  pricing: Pricing,
  take needs: List<Need>,
  previous: [Pattern],
  take rooms: List<Room>,
  most: Weight,
  edit rng: Rng,
  edit budget: Budget,
) -> List<Pattern>? {
  budget.spend(work_to_rework(needs.size) + work_to_group(needs.size))
  if rooms is [only] {
    return [try only.one_layout(pricing, needs, pricing.longest_within(most), edit budget)]
  }

  if rooms is [long, short] {
    // Where several pairs tie, the order decides which is found.
    rng.shuffle(edit needs)
    return cheapest_pair(pricing, needs, long, short, most, edit budget)
  }

  first = guess(pricing, rooms[0], needs, previous[0], edit rng)
  for edit room in rooms { room.serve(pricing, first) }
  if rooms.remove(0).free < 0 { return none }

  left = still_needed(needs, first)
  rest = most - pricing.weight(first.run)
  var found = try rework(pricing, left, previous[1..], rooms, rest, edit rng, edit budget)
  found.push(first)
  found
}

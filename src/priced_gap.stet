// The gap that priced_search.stet reworks, on given back plates and with runs at their real prices.
import random { Rng }
import ./budget { Budget, work_to_group, work_to_rework }
import ./pattern { Need, Pattern, Press }
import ./priced_pair { cheapest_pair }
import ./pricing { Pricing, Weight }
import ./rework { Gap, chance_to_suit_need, fill, nudged, run_to_suit, still_needed }
import ./room { Room }

// How often a guess starts from the run for one of the price breaks.
const chance_to_try_break = 0.4

// It takes a layout for each room, whose runs weigh at most `most` in all.
pub data PricedGap { pricing: read Pricing, rooms: List<Room>, most: Weight }

pub PricedGap is Gap {
  chance_to_keep_cards = 0.2

  fn layout_count(self) -> Int { @rooms.size }

  fn work_per_layout(self, need_count: Int) -> Int {
    work_to_rework(need_count) + work_to_group(need_count)
  }

  fn draw_run(self, previous: Int, edit rng: Rng) -> Int {
    nearby = nudged(previous, edit rng)
    if rng.chance(chance_to_try_break) and rng.choice(@pricing.quote.bargains) is some(sheets) {
      return sheets / @pricing.quote.stock.run_step
    }

    nearby
  }

  fn draw_run_for(self, need: Need, previous: Int, edit rng: Rng) -> Int? {
    if rng.chance(chance_to_suit_need) { run_to_suit(need, previous, edit rng) } else { none }
  }

  fn empty_layout(self, run: Int) -> Pattern {
    Pattern { run: @pricing.lengthened(run), cards: [], plate: @rooms[0].plate }
  }

  // Fills the positions that the plate has for each back, and then its free ones.
  fn cards_for(self, needs: [Need], run: Int, tolerance: Int) -> List<Size> {
    room = @rooms[0]
    var layout = Pattern { run, cards: [] }
    for back, alike in needs.group_by(need => @pricing.back_ranks[need.card]) {
      if room.held[back] == 0 { continue }
      press = Press { ..@pricing.press, positions: room.held[back] }
      layout.cards.append(fill(press, alike, run, tolerance))
    }

    if room.free > 0 {
      press = Press { ..@pricing.press, positions: room.free }
      layout.cards.append(fill(press, still_needed(needs, layout), run, tolerance))
    }

    layout.cards
  }

  // Several rooms may be on the same plate, so each has to hear of the layout.
  fn add(edit self, layout: Pattern) -> Bool {
    for edit room in @rooms { room.serve(@pricing, layout) }
    if @rooms.remove(0).free < 0 { return false }

    @most -= @pricing.weight(layout.run)
    true
  }

  fn last_layout(self, needs: [Need], edit budget: Budget) -> Pattern? {
    @rooms[0].one_layout(@pricing, needs, @pricing.longest_within(@most), edit budget)
  }

  fn last_pair(self, needs: [Need], edit budget: Budget) -> List<Pattern>? {
    cheapest_pair(@pricing, needs, @rooms[0], @rooms[1], @most, edit budget)
  }
}

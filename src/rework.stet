// Proposes new layouts in place of a few old ones. The last two are always solved exactly, and any
// before them are guesses.
import random { Rng }
import ./budget { Budget }
import ./pattern { Need, Pattern, Press }

// The place for a few new layouts, with a limit on what they may take. It has all that differs
// between the two searches, in sheet_gap.stet and priced_gap.stet.
pub trait Gap {
  // How often a guess changes only the run of the layout that it starts from.
  const chance_to_keep_cards: F64

  // How many layouts are still to be made, and the work that each is charged.
  layout_count(self) -> Int
  work_per_layout(self, need_count: Int) -> Int

  // Draws a run to try in place of a `previous` one.
  draw_run(self, previous: Int, edit rng: Rng) -> Int

  // Sometimes draws a run that suits one need, to try instead.
  draw_run_for(self, need: Need, previous: Int, edit rng: Rng) -> Int?

  // Begins the next layout, with a run that's at least this long and that the printer takes.
  empty_layout(self, run: Int) -> Pattern

  // Chooses the next layout's cards, as `fill` does.
  cards_for(self, needs: [Need], run: Int, tolerance: Int) -> List<Size>

  // Takes a guess as the next layout. Returns false if it's too much for its back plate, and the
  // gap is then of no more use.
  add(edit self, layout: Pattern) -> Bool

  // These find the best last layout or two, or none if that's over the limit.
  last_layout(self, needs: [Need], edit budget: Budget) -> Pattern?
  last_pair(self, needs: [Need], edit budget: Budget) -> List<Pattern>?
}

// How often a guess that deals the cards anew takes a run that suits one of them.
pub const chance_to_suit_need = 0.6

pub fn still_needed(needs: [Need], printed: Pattern) -> List<Need> {
  var made = Map<Size, Int>()
  for card in printed.cards { made.get_or_insert(card, 0) += printed.run }

  var left = List<Need>()
  for need in needs {
    count = need.count - (made.get(need.card) else 0)
    if count > 0 { left.push(Need { card: need.card, count }) }
  }

  left
}

// How much of its last position a card would waste, if this run printed all that it needs.
fn waste(need: Need, run: Int) -> Int { need.count.round_up(run) - need.count }

// Fills a layout for a given run. Cards that it can finish with no more than `tolerance` to spare
// come first, since they then need no position elsewhere.
pub fn fill(press: Press, needs: [Need], run: Int, tolerance: Int) -> List<Size> {
  var cards = List<Size>(), unfinished = List<Need>()
  for need in needs {
    repeats = need.count.ceil_div(run)
    if waste(need, run) <= tolerance and cards.size + repeats <= press.positions {
      cards.grow_by(repeats, need.card)
    } else {
      unfinished.push(need)
    }
  }

  // Next come positions that waste nothing, and then those that waste least.
  for need in unfinished {
    cards.grow_by(min(need.count / run, press.positions - cards.size), need.card)
  }

  for need in unfinished.sorted_by(need => waste(need, run)) {
    if cards.size < press.positions { cards.push(need.card) }
  }

  cards
}

// A number from 0 to `most`, which is as likely to have few digits as many.
fn any_size(most: Int, edit rng: Rng) -> Int { rng.between(0, most >> rng.below(8)) }

pub fn nudged(run: Int, edit rng: Rng) -> Int {
  run + any_size(run / 2 + 1, edit rng) * (2 * rng.below(2) - 1)
}

// A run that meets a need with little to spare, and isn't much shorter than the previous one.
pub fn run_to_suit(need: Need, previous: Int, edit rng: Rng) -> Int {
  need.count.ceil_div(rng.between(1, need.count / previous + 2))
}

fn guess<G: Gap>(gap: G, needs: [Need], previous: Pattern, edit rng: Rng) -> Pattern {
  run = gap.draw_run(previous.run, edit rng)
  if needs.is_empty() or rng.chance(G.chance_to_keep_cards) {
    return Pattern { ..gap.empty_layout(run), cards: previous.cards }
  }

  var order = copy needs
  rng.shuffle(edit order)
  var layout = gap.empty_layout(gap.draw_run_for(order[0], previous.run, edit rng) else run)
  if rng.chance(0.5) { order.sort_by(need => -need.count) }
  layout.cards = gap.cards_for(order, layout.run, any_size(layout.run, edit rng))
  layout
}

// Tries to cover the needs with layouts that fill the gap. The guesses start from the `previous`
// layouts, of which there has to be one for all but two of the new ones.
pub fn rework(
  take gap: any Gap,
  take needs: List<Need>,
  previous: [Pattern],
  edit rng: Rng,
  edit budget: Budget,
) -> List<Pattern>? {
  budget.spend(gap.work_per_layout(needs.size))
  if gap.layout_count() == 1 { return [try gap.last_layout(needs, edit budget)] }

  if gap.layout_count() == 2 {
    // Where several pairs tie, the order decides which is found.
    rng.shuffle(edit needs)
    return gap.last_pair(needs, edit budget)
  }

  first = guess(gap, needs, previous[0], edit rng)
  if not gap.add(first) { return none }

  var found = try rework(gap, still_needed(needs, first), previous[1..], edit rng, edit budget)
  found.push(first)
  found
}

// Proposes new layouts in place of a few old ones. The last two are always solved exactly, and any
// before them are guesses.
import random { Rng }
import ./budget { Budget, work_to_rework }
import ./pair { two_layouts }
import ./pattern { Need, Pattern, Press }

pub fn still_needed(needs: [Need], printed: Pattern) -> List<Need> {
  var made = Map<Size, Int>()
  for card in printed.cards { made.get_or_insert(card, 0) += printed.run }

  var left = List<Need>()
  for need in needs {
    count = need.count - (made.get(need.card) else 0)
    if count > 0 { left.push(Need { card: need.card, count }) }
  }

  left
}

// How much of its last position a card would waste, if this run printed all that it needs.
fn waste(need: Need, run: Int) -> Int { need.count.round_up(run) - need.count }

// Fills a layout for a given run. Cards that it can finish with no more than `tolerance` to spare
// come first, since they then need no position elsewhere.
pub fn fill(press: Press, needs: [Need], run: Int, tolerance: Int) -> Pattern {
  var cards = List<Size>(), unfinished = List<Need>()
  for need in needs {
    repeats = need.count.ceil_div(run)
    if waste(need, run) <= tolerance and cards.size + repeats <= press.positions {
      cards.grow_by(repeats, need.card)
    } else {
      unfinished.push(need)
    }
  }

  // Next come positions that waste nothing, and then those that waste least.
  for need in unfinished {
    cards.grow_by(min(need.count / run, press.positions - cards.size), need.card)
  }

  for need in unfinished.sorted_by(need => waste(need, run)) {
    if cards.size < press.positions { cards.push(need.card) }
  }

  Pattern { run, cards }
}

// A number from 0 to `most`, which is as likely to have few digits as many.
pub fn any_size(most: Int, edit rng: Rng) -> Int { rng.between(0, most >> rng.below(8)) }

pub fn nudged(run: Int, edit rng: Rng) -> Int {
  run + any_size(run / 2 + 1, edit rng) * (2 * rng.below(2) - 1)
}

// A run that meets a need with little to spare, and isn't much shorter than the previous one.
pub fn run_to_suit(need: Need, previous: Int, edit rng: Rng) -> Int {
  need.count.ceil_div(rng.between(1, need.count / previous + 2))
}

fn guess(press: Press, needs: [Need], previous: Pattern, edit rng: Rng) -> Pattern {
  nearby = nudged(previous.run, edit rng)
  if needs.is_empty() or rng.chance(0.3) {
    return Pattern { run: max(nearby, press.minimum_run), cards: previous.cards }
  }

  var order = copy needs
  rng.shuffle(edit order)
  suited = run_to_suit(order[0], previous.run, edit rng)
  wanted = if rng.chance(0.6) { suited } else { nearby }
  run = max(wanted, press.minimum_run)
  if rng.chance(0.5) { order.sort_by(need => -need.count) }
  fill(press, order, run, any_size(run, edit rng))
}

// Tries to cover the needs with `count` layouts and at most `most_sheets`. The guesses start from
// the `previous` layouts, of which there have to be at least `count - 2`.
pub fn rework(
  press: Press,
  take needs: List<Need>,
  previous: [Pattern],
  count: Int,
  most_sheets: Int,
  edit rng: Rng,
  edit budget: Budget,
) -> List<Pattern>? {
  require count >= 1

  budget.spend(work_to_rework(needs.size))
  if count == 1 {
    one = try press.one_layout(needs)
    return if one.run <= most_sheets { [one] } else { none }
  }

  if count == 2 {
    // Where several pairs tie, the order decides which is found.
    rng.shuffle(edit needs)
    return two_layouts(press, needs, most_sheets, edit budget)
  }

  first = guess(press, needs, previous[0], edit rng)
  left = still_needed(needs, first)
  var found = try rework(
    press,
    left,
    previous[1..],
    count - 1,
    most_sheets - first.run,
    edit rng,
    edit budget,
  )
  found.push(first)
  found
}

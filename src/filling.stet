// Fills the blanks of a finished plan, on the stocks that ask for it.
import ./filler { Filler }
import ./job { Stock }
import ./plan { Layout, Plan }
import ./sheet { card_at }

pub spec fn has_no_unwanted_blank(stock: Stock, layout: Layout) -> Bool {
  if stock.fills_blanks {
    every at in 0..stock.grid.columns * stock.grid.rows { card_at(layout.cards, at) is not none }
  }
}

// Only blanks have changed, and only on a stock that fills them.
spec fn is_filled_from(stock: Stock, before: Layout, after: Layout) -> Bool {
  (after.stock, after.run, after.back_plate) == (before.stock, before.run, before.back_plate)
    and has_no_unwanted_blank(stock, after)
    and (stock.fills_blanks or after.cards == before.cards)
    and every at, card in before.cards {
      if card is not none { card_at(after.cards, at) == card }
    }
}

// `sample_cards` is what the layout's back plate has so far, and is empty if it has no separate
// one.
fn filled_front(
  layout: Layout,
  positions: Int,
  sample_cards: [Size?],
  edit filler: Filler,
) -> List<Size?> {
  require positions >= 0
  claim result.size == positions and every at, card in result {
    card is not none and if card_at(layout.cards, at) is some(kept) { card == kept }
  }

  var cards = List<Size?>()
  for at in 0..positions {
    card = card_at(layout.cards, at)
      else filler.pick(layout.stock, card_at(sample_cards, at), layout.run)
    cards.push(card)
  }

  cards
}

// Where a plate has nothing yet, it gets the back of the card in front.
fn filled_plate(sample_cards: [Size?], front: [Size?]) -> List<Size?> {
  List.filled_by(front.size, at => card_at(sample_cards, at) else front[at])
}

pub fn with_blanks_filled(take plan: Plan) -> Plan {
  claim result.job == old plan.job
  claim result.layouts.size == (old plan.layouts).size and every at, before in old plan.layouts {
    is_filled_from(result.job.stocks[before.stock], before, result.layouts[at])
  }

  claim result.back_plates.size == (old plan.back_plates).size
    and every at, before in old plan.back_plates { result.back_plates[at].stock == before.stock }
  claim result.cost() == (old plan).cost()
  claim if every stock in result.job.stocks { not stock.fills_blanks } {
    identical(result, old plan)
  }

  if not plan.job.stocks.any(stock => stock.fills_blanks) { return plan }

  var filler = Filler(plan), layouts = copy plan.layouts, plates = copy plan.back_plates
  for edit layout in layouts {
    stock = plan.job.stocks[layout.stock]
    if not stock.fills_blanks { continue }

    if layout.back_plate is some(plate) {
      edit sample_cards = plates[plate].sample_cards
      layout.cards = filled_front(layout, stock.grid.positions(), sample_cards, edit filler)
      sample_cards = filled_plate(sample_cards, layout.cards)
    } else {
      layout.cards = filled_front(layout, stock.grid.positions(), [], edit filler)
    }
  }

  Plan.checked(plan.job, plan.demand, layouts, plates) catch fault {
    panic("filling the blanks broke a rule: {fault.name}")
  }
}

// Fills the blanks of a finished plan, on the stocks that ask for it.
import ./filler { Filler }
import ./plan { Layout, Plan }
import ./sheet { card_at }

// `backs` is what the layout's back plate has so far, and is empty if it has no separate one.
fn filled_front(
  layout: Layout,
  positions: Int,
  backs: [Size?],
  edit filler: Filler,
) -> List<Size?> {
  var cards = List<Size?>()
  for at in 0..positions {
    card = card_at(layout.cards, at) else filler.pick(layout.stock, card_at(backs, at), layout.run)
    cards.push(card)
  }

  cards
}

// Where a plate has nothing yet, it gets the back of the card in front.
fn filled_backs(backs: [Size?], front: [Size?]) -> List<Size?> {
  List.filled_by(front.size, at => card_at(backs, at) else front[at])
}

pub fn with_blanks_filled(take plan: Plan) -> Plan {
  if not plan.job.stocks.any(stock => stock.fills_blanks) { return plan }

  var filler = Filler(plan), layouts = copy plan.layouts, plates = copy plan.back_plates
  for edit layout in layouts {
    stock = plan.job.stocks[layout.stock]
    if not stock.fills_blanks { continue }

    if layout.back_plate is some(plate) {
      edit backs = plates[plate].backs
      layout.cards = filled_front(layout, stock.grid.positions(), backs, edit filler)
      backs = filled_backs(backs, layout.cards)
    } else {
      layout.cards = filled_front(layout, stock.grid.positions(), [], edit filler)
    }
  }

  Plan.checked(plan.job, plan.demand, layouts, plates) catch fault {
    panic("filling the blanks broke a rule: {fault.name}")
  }
}

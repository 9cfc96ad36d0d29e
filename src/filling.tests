import ./demand { Demand }
import ./job { Job }
import ./plan { BackPlate }
import ./samples { linen, linen_with_back_plates, small_job }

const foil = Layout { stock: 1, run: 54, cards: [2] }

// Fills the linen, which needs 330 of card 0 and 110 of card 1. Those have different backs.
fn filled(terms: Stock, layouts: List<Layout>, plates: List<BackPlate> = []) -> Plan {
  job = Job { ..small_job(), stocks: [Stock { ..terms, fills_blanks: true }, linen()] }
  with_blanks_filled(Plan.checked(job, Demand.of(job), layouts + [foil], plates))
}

test "a blank may get a card from another layout, and a stock that doesn't ask keeps its blanks" {
  plan = filled(linen(), [
    Layout { stock: 0, run: 200, cards: [0, 0] },
    Layout { stock: 0, run: 50, cards: [1, 1, 1] },
  ])
  expect plan.layouts.map(layout => layout.cards) == [[0, 0, 1, 0, 1, 0], [1, 1, 1, 1, 0, 1], [2]]
  expect [0, 1, 2].map(card => plan.surplus(card)) == [520, 540, 0]
}

test "on a shared plate, a blank gets a card with the back that any other layout has there" {
  layouts: List<Layout> = [
    Layout { stock: 0, run: 200, cards: [0, 0], back_plate: 0 },
    Layout { stock: 0, run: 1000, cards: [none, none, 1], back_plate: 0 },
  ]

  plan =
    filled(linen_with_back_plates(), layouts, [BackPlate { stock: 0, sample_cards: [0, 0, 1] }])
  expect plan.layouts[each(0, 1)].cards == [0, 0, 1, 0, 0, 0]
  expect plan.back_plates == [BackPlate { stock: 0, sample_cards: [0, 0, 1, 0, 0, 0] }]
}

test "a layout with a plate of its own can take any back" {
  layouts: List<Layout> = [
    Layout { stock: 0, run: 100, cards: [0, 0, 0, 0, 0], back_plate: 0 },
    Layout { stock: 0, run: 22, cards: [1, 1, 1, 1, 1], back_plate: 1 },
  ]

  plates = layouts.map(layout => BackPlate { stock: 0, sample_cards: layout.cards })
  plan = filled(linen_with_back_plates(), layouts, plates)
  expect plan.sides(0) == ([[0, 0, 0], [0, 0, 1]], [[0, 0, 0], [1, 0, 0]])
}

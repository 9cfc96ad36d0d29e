import ./samples { linen_with_back_plates, linen_with_breaks, small_job }

const base = Layout { stock: 0, run: 110, cards: [0, 0, 0, 1] }
const foil = Layout { stock: 1, run: 10, cards: [2, 2, 2, 2, 2, 2] }

fn checked(layouts: List<Layout>, job: Job = small_job()) -> Plan {
  Plan.checked(job, Demand.of(job), layouts)
}

test "a plan counts its surplus and its cost" {
  plan = checked([base, foil])
  expect plan.printed == [330, 110, 60]
  expect [0, 1, 2].map(card => plan.surplus(card)) == [0, 0, 6]
  expect plan.cost() == 260_0000
}

test "each run is charged at its own price, and runs aren't added together" {
  job = Job { ..small_job(), stocks: [linen_with_breaks(), small_job().stocks[1]] }
  plan = checked([Layout { ..base, run: 1400 }, Layout { ..base, run: 800 }, foil], job)
  expect plan.cost() == 300_0000 + 1400 * 3750 + 810 * 5000
}

test "a card may be shared among layouts" {
  plan = checked([Layout { ..base, run: 100 }, Layout { ..base, run: 11 }, foil])
  expect plan.printed == [333, 111, 60]
}

test "each stock's back follows its own turn" {
  plan = checked([base, Layout { ..foil, run: 54, cards: [2] }])
  expect plan.sides(0).1 == [[0, 0, 0], [none, none, 1]]
  expect plan.sides(1).1 == [[none, none, none], [2, none, none]]
}

test "a plan that leaves a card short is refused" {
  expect checked([Layout { ..base, run: 109 }, foil]) fails :card_is_short
  expect checked([base]) fails :card_is_short
}

test "a sheet that mixes stocks, overflows or has an unknown card is refused" {
  cards: List<Size?> = each([0, 0, 0, 1, 2], [0, 0, 0, 0, 0, 0, 1], [0, 0, 0, 1, 3])
  expect checked([Layout { ..base, cards }, foil]) fails :unprintable_layout
}

test "a run that the printer doesn't take is refused" {
  job = small_job()
  stock = each(Stock { ..job.stocks[0], minimum_run: 111 }, Stock { ..job.stocks[0], run_step: 25 })
  expect checked([base, foil], Job {
    ..job,
    stocks: [stock, job.stocks[1]],
  }) fails :unprintable_layout
}

test "a run that would cost less if it were longer is refused" {
  job = Job { ..small_job(), stocks: [linen_with_breaks(), small_job().stocks[1]] }
  expect checked([Layout { ..base, run: 1600 }, foil], job) succeeds
  expect checked([Layout { ..base, run: 1601 }, foil], job) fails :longer_run_is_cheaper
}

const base_plate = BackPlate { stock: 0, sample_cards: [0, 0, 0, 1] }
const foil_plate = BackPlate { stock: 1, sample_cards: [2, 2, 2] }

// Checks two linen layouts and a foil one, which use these plates.
fn checked_on(used: [Size?], plates: List<BackPlate>) -> Plan {
  job = Job { ..small_job(), stocks: [linen_with_back_plates(), linen_with_back_plates()] }
  layouts: List<Layout> = [
    Layout { ..base, back_plate: used[0] },
    Layout { stock: 0, run: 10, cards: [0], back_plate: used[1] },
    Layout { stock: 1, run: 20, cards: [2, 2, 2], back_plate: used[2] },
  ]

  Plan.checked(job, Demand.of(job), layouts, plates)
}

test "a back plate is paid for once, and is the back of each layout that uses it" {
  plan = checked_on([0, 0, 1], [base_plate, foil_plate])
  expect plan.cost() == 3 * 60_0000 + 2 * 40_0000 + 140 * 5000
  expect plan.sides(each(0, 1)).1 == [[0, 0, 0], [none, none, 1]]
}

test "a plate that puts the wrong back or none behind a card is refused" {
  wrong = BackPlate { stock: 0, sample_cards: each([0, 0, 1, 0], [0, 0, 0], [0, 0, 0, 3]) }
  expect checked_on([0, 0, 1], [wrong, foil_plate]) fails :wrong_back_plate
  expect checked_on([0, each(none, 2), 1], [base_plate, foil_plate]) fails :wrong_back_plate
}

test "a plate that serves two stocks, or no layout, is refused" {
  expect checked_on([0, 0, 0], [base_plate]) fails :wrong_back_plate
  expect checked_on([0, 0, 2], [base_plate, base_plate, foil_plate]) fails :unused_back_plate
}

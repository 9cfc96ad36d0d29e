import ./samples { linen_with_breaks, small_job }

const base = Layout { stock: 0, run: 110, cards: [0, 0, 0, 1] }
const foil = Layout { stock: 1, run: 10, cards: [2, 2, 2, 2, 2, 2] }

fn checked(layouts: List<Layout>, job: Job = small_job()) -> Plan {
  Plan.checked(job, Demand.of(job), layouts)
}

test "a plan counts its surplus and its cost" {
  plan = checked([base, foil])
  expect plan.printed == [330, 110, 60]
  expect [0, 1, 2].map(card => plan.surplus(card)) == [0, 0, 6]
  expect plan.cost() == 260_0000
}

test "each run is charged at its own price, and runs aren't added together" {
  job = Job { ..small_job(), stocks: [linen_with_breaks(), small_job().stocks[1]] }
  plan = checked([Layout { ..base, run: 1400 }, Layout { ..base, run: 800 }, foil], job)
  expect plan.cost() == 300_0000 + 1400 * 3750 + 810 * 5000
}

test "a card may be shared among layouts" {
  plan = checked([Layout { ..base, run: 100 }, Layout { ..base, run: 11 }, foil])
  expect plan.printed == [333, 111, 60]
}

test "each stock's back follows its own turn" {
  plan = checked([base, Layout { ..foil, run: 54, cards: [2] }])
  expect plan.sides(0).1 == [[0, 0, 0], [none, none, 1]]
  expect plan.sides(1).1 == [[none, none, none], [2, none, none]]
}

test "a plan that leaves a card short is refused" {
  expect checked([Layout { ..base, run: 109 }, foil]) fails :card_is_short
  expect checked([base]) fails :card_is_short
}

test "a sheet that mixes stocks, overflows or has an unknown card is refused" {
  cards: List<Size> = each([0, 0, 0, 1, 2], [0, 0, 0, 0, 0, 0, 1], [0, 0, 0, 1, 3])
  expect checked([Layout { ..base, cards }, foil]) fails :unprintable_layout
}

test "a run that the printer doesn't take is refused" {
  job = small_job()
  stock = each(Stock { ..job.stocks[0], minimum_run: 111 }, Stock { ..job.stocks[0], run_step: 25 })
  expect checked([base, foil], Job {
    ..job,
    stocks: [stock, job.stocks[1]],
  }) fails :unprintable_layout
}

test "a run that would cost less if it were longer is refused" {
  job = Job { ..small_job(), stocks: [linen_with_breaks(), small_job().stocks[1]] }
  expect checked([Layout { ..base, run: 1600 }, foil], job) succeeds
  expect checked([Layout { ..base, run: 1601 }, foil], job) fails :longer_run_is_cheaper
}

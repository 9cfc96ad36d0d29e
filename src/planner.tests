import ./job { Stock }
import ./samples { small_job }

test "each stock gets layouts of its own" {
  expect plan_job(small_job()).layouts == [
    Layout { stock: 0, run: 83, cards: [0, 0, 0, 0, 1, 1] },
    Layout { stock: 1, run: 9, cards: [2, 2, 2, 2, 2, 2] },
  ]
}

test "a run is a multiple of the step, and at least the minimum" {
  job = small_job()
  stocks = job.stocks.map(stock => Stock { ..stock, minimum_run: 30, run_step: 25 })
  expect plan_job(Job { ..job, stocks }).layouts == [
    Layout { stock: 0, run: 100, cards: [0, 0, 0, 0, 1, 1] },
    Layout { stock: 1, run: 50, cards: [2, 2] },
  ]
}

test "a card that nobody needs isn't printed" {
  expect plan_job(Job { ..small_job(), pledges: [] }).layouts
    == [Layout { stock: 1, run: 2, cards: [2, 2, 2, 2, 2] }]
}

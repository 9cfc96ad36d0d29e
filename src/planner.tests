import ./job { Break, Card, Deck, Price, Stock }
import ./samples { linen, small_job }
import ./sheet { Grid }

test "each stock gets layouts of its own" {
  expect plan_job(small_job(), 1).plan.layouts == [
    Layout { stock: 0, run: 83, cards: [0, 0, 0, 0, 1, 1] },
    Layout { stock: 1, run: 9, cards: [2, 2, 2, 2, 2, 2] },
  ]
}

test "a run is a multiple of the step, and at least the minimum" {
  job = small_job()
  stocks = job.stocks.map(stock => Stock { ..stock, minimum_run: 30, run_step: 25 })
  expect plan_job(Job { ..job, stocks }, 1).plan.layouts == [
    Layout { stock: 0, run: 100, cards: [0, 0, 0, 0, 1, 1] },
    Layout { stock: 1, run: 50, cards: [2, 2] },
  ]
}

test "a card that nobody needs isn't printed" {
  expect plan_job(Job { ..small_job(), pledges: [] }, 1).plan.layouts
    == [Layout { stock: 1, run: 2, cards: [2, 2, 2, 2, 2] }]
}

fn with_plates_at(plate_price: Price) -> Outcome {
  job = small_job()
  plan_job(Job { ..job, stocks: job.stocks.map(stock => Stock { ..stock, plate_price }) }, 1)
}

test "another layout is used only if the sheets that it saves are worth more than its plates" {
  // A second layout saves 9 sheets, at 0.50 each.
  expect with_plates_at(4.5).candidates[0] == [
    Candidate { layout_count: 1, sheets: 83, printing: 41_5000, is_chosen: true },
    Candidate { layout_count: 2, sheets: 74, printing: 37_0000, is_chosen: false },
  ]

  cheaper = with_plates_at(4.49).plan
  expect cheaper.layouts.map(layout => layout.stock) == [0, 0, 1]
  expect cheaper.cost() == 3 * 4_4900 + (74 + 9) * 5000
}

test "decks that each fill a sheet cost no more than a layout for each deck" {
  set_time_limit(120s)
  wanted = [9_800, 11_500, 8_700, 11_100]
  job = Job {
    spoilage: 0,
    stocks: [Stock { ..linen(), grid: Grid { columns: 9, rows: 6 }, sheet_price: 2 }],
    decks: wanted.map(spares => Deck { name: "{spares}", spares }),
    cards: List.filled_by(4 * 18, card => {
      Card { name: "{card}", back: "Ember", deck: card / 18, copies: 4 - card % 3, stock: 0 }
    }),
    pledges: [],
  }

  expect plan_job(job, 1).plan.cost() <= 4 * 100_0000 + wanted.sum() * 2_0000
}

// The claims say that such a job isn't refused, but an overflow in the search would be a panic.
// test/large.sh tries the same on the largest sheet.
test "a job with the largest counts and prices is planned" {
  billion = 1_000_000_000
  extent = each(1, 2)
  stock = Stock {
    ..linen(),
    grid: Grid { columns: extent, rows: extent },
    plate_price: each(Price(0), Price(1_000_000_000)),
    sheet_price: 1_000_000_000,
    minimum_run: each(1, billion),
    run_step: each(1, billion - 1, billion),
  }

  job = Job {
    spoilage: 100,
    stocks: [stock],
    decks: [Deck { name: "Many", spares: billion }, Deck { name: "One", spares: 1 }],
    cards: [
      Card { name: "A", back: "Ember", deck: 0, copies: 1, stock: 0 },
      Card { name: "B", back: "Ember", deck: 1, copies: billion, stock: 0 },
      Card { name: "C", back: "Ember", deck: 1, copies: 1, stock: 0 },
    ],
    pledges: [],
  }

  expect plan_job(job, 1).plan.demand.needed == [billion, billion, 1]

  breaks: List<Break> = [
    Break { length: 2, price: 999_999_999 },
    Break { length: billion, price: 0 },
  ]
  quoted = Job { ..job, stocks: [Stock { ..stock, back_plate_price: 1_000_000_000, breaks }] }
  expect plan_job(quoted, 1).plan.layouts.all(layout => layout.run >= billion)
}

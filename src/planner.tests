import random
import ./games { Game }
import ./job { Break, Card, Deck, Pledge, Price, Reward, Stock }
import ./job_file
import ./models { SmallJob, whole_price }
import ./samples { linen, linen_with_breaks, small_job }
import ./sheet { Grid }

test "each stock gets layouts of its own" {
  expect plan_job(small_job(), 1).plan.layouts == [
    Layout { stock: 0, run: 83, cards: [0, 0, 0, 0, 1, 1] },
    Layout { stock: 1, run: 9, cards: [2, 2, 2, 2, 2, 2] },
  ]
}

test "a run is a multiple of the step, and at least the minimum" {
  job = small_job()
  stocks = job.stocks.map(stock => Stock { ..stock, minimum_run: 30, run_step: 25 })
  expect plan_job(Job { ..job, stocks }, 1).plan.layouts == [
    Layout { stock: 0, run: 100, cards: [0, 0, 0, 0, 1, 1] },
    Layout { stock: 1, run: 50, cards: [2, 2] },
  ]
}

test "a card that nobody needs isn't printed" {
  expect plan_job(Job { ..small_job(), pledges: [] }, 1).plan.layouts
    == [Layout { stock: 1, run: 2, cards: [2, 2, 2, 2, 2] }]
}

fn with_plates_at(plate_price: Price) -> Outcome {
  job = small_job()
  plan_job(Job { ..job, stocks: job.stocks.map(stock => Stock { ..stock, plate_price }) }, 1)
}

test "another layout is used only if the sheets that it saves are worth more than its plates" {
  // A second layout saves 9 sheets, at 0.50 each.
  expect with_plates_at(4.5).candidates[0] == [
    Candidate { layout_count: 1, sheets: 83, printing: 41_5000, is_chosen: true },
    Candidate { layout_count: 2, sheets: 74, printing: 37_0000, is_chosen: false },
  ]

  cheaper = with_plates_at(4.49).plan
  expect cheaper.layouts.map(layout => layout.stock) == [0, 0, 1]
  expect cheaper.cost() == 3 * 4_4900 + (74 + 9) * 5000
}

test "decks that each fill a sheet cost no more than a layout for each deck" {
  set_time_limit(120s)
  wanted = [9_800, 11_500, 8_700, 11_100]
  job = Job {
    spoilage: 0,
    stocks: [Stock { ..linen(), grid: Grid { columns: 9, rows: 6 }, sheet_price: 2 }],
    decks: wanted.map(spares => Deck { name: "{spares}", spares }),
    cards: List.filled_by(4 * 18, card => {
      Card { name: "{card}", back: "Ember", deck: card / 18, copies: 4 - card % 3, stock: 0 }
    }),
    pledges: [],
  }

  expect plan_job(job, 1).plan.cost() <= 4 * 100_0000 + wanted.sum() * 2_0000
}

// The claims say that such a job isn't refused, but an overflow in the search would be a panic.
// test/large.sh tries the same on the largest sheet.
test "a job with the largest counts and prices is planned" {
  billion = 1_000_000_000
  extent = each(1, 2)
  stock = Stock {
    ..linen(),
    grid: Grid { columns: extent, rows: extent },
    plate_price: each(Price(0), Price(1_000_000_000)),
    sheet_price: 1_000_000_000,
    minimum_run: each(1, billion),
    run_step: each(1, billion - 1, billion),
  }

  job = Job {
    spoilage: 100,
    stocks: [stock],
    decks: [Deck { name: "Many", spares: billion }, Deck { name: "One", spares: 1 }],
    cards: [
      Card { name: "A", back: "Ember", deck: 0, copies: 1, stock: 0 },
      Card { name: "B", back: "Ember", deck: 1, copies: billion, stock: 0 },
      Card { name: "C", back: "Ember", deck: 1, copies: 1, stock: 0 },
    ],
    pledges: [],
  }

  expect plan_job(job, 1).plan.demand.needed == [billion, billion, 1]

  breaks: List<Break> = [
    Break { length: 2, price: 999_999_999 },
    Break { length: billion, price: 0 },
  ]
  quoted = Job { ..job, stocks: [Stock { ..stock, back_plate_price: 1_000_000_000, breaks }] }
  expect plan_job(quoted, 1).plan.layouts.all(layout => layout.run >= billion)
}

test "no plan of up to three layouts beats a small job's, in cost, then layouts, then sheets" (
  problem: SmallJob,
) {
  set_time_limit(120s)
  plan = plan_job(problem.job(), 1).plan
  rank = (Int(plan.cost() / 1_0000), plan.layouts.size, plan.layouts.sum(layout => layout.run))
  expect not problem.can_beat(rank, [], 3)
}

test "a plan costs no more than the one without savings would, at the breaks" (drawn: Game) {
  set_time_limit(120s)
  game = drawn.scaled_down()
  before = plan_job(job_file.parse(game.without_savings().file()), 1).plan.layouts.sum(layout => {
    terms = game.stocks[layout.stock]
    terms.plate_price + layout.run * terms.price_at(layout.run)
  })

  expect plan_job(job_file.parse(game.file()), 1).plan.cost() <= before
}

// Draws a game of two to four boxes on one stock, and the same game with a stock for each box.
fn together_and_apart(seed: u64) -> (Job, Job) {
  var rng = random.new(seed)
  stock = Stock {
    ..(if rng.chance(0.3) { linen_with_breaks() } else { linen() }),
    grid: Grid { columns: rng.between(2, 3), rows: rng.between(1, 3) },
    plate_price: whole_price(rng.between(0, 100)),
    back_plate_price: whole_price(rng.between(0, 100)),
    minimum_run: [1, 1, 120][rng.below(3)],
    run_step: [1, 1, 25, 100][rng.below(4)],
  }

  var numbers = [50, 100, 150, 230, 1100]
  rng.shuffle(edit numbers)

  // A deck that isn't printed is in no box.
  var decks: List<Deck> = [Deck { name: "Shelved" }], pledges = List<Pledge>()
  var cards: List<Card> = [Card { name: "C", back: "3", deck: 0, copies: 1, stock: 0 }]
  most_copies = rng.between(1, 2)
  for box, made in numbers[..rng.between(2, 4)] {
    for _ in 0..rng.between(1, 4) {
      (deck, backers) = (decks.size, rng.between(0, made))
      decks.push(Deck { name: "D", spares: made - backers })
      pledges.push(Pledge { backers, rewards: [Reward { deck, copies: 1 }] })
      for _ in 0..rng.between(1, 9) {
        back = if rng.chance(0.05) { "Promo" } else { "{deck}" }
        cards.push(Card { name: "C", back, deck, copies: rng.between(1, most_copies), stock: box })
      }
    }
  }

  apart = Job { spoilage: 0, stocks: List.filled(4, stock), decks, cards, pledges }
  (Job { ..apart, cards: cards.map(card => Card { ..card, stock: 0 }) }, apart)
}

test "giving each box its own stock never saves anything" (seed: u64) {
  set_time_limit(120s)
  (together, apart) = together_and_apart(seed)
  expect plan_job(together, 1).plan.cost() <= plan_job(apart, 1).plan.cost()
}

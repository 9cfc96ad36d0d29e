import ./batch { cards_to_print }
import ./demand { Demand }
import ./games { Game }
import ./job { Card, Job }
import ./job_file
import ./models { covers }
import ./samples { linen_with_back_plates, small_job }

// A run checks only the way that's chosen, but the creator is shown the price of each.
test "every way that's compared could be printed, and leaves no card short" (game: Game) {
  set_time_limit(120s)
  job = job_file.parse(each(game.without_savings(), game).scaled_down().file())
  for stock, cards in cards_to_print(job, Demand.of(job)) {
    batch = Batch(stock, job.stocks[stock], cards)
    ways = ways_to_print(batch, 1)
    expect ways.all(way => covers(batch.pricing.press, batch.needs, way))
    expect ways.all(way => batch.pricing.cost(way) >= batch.pricing.least_cost(batch.needs))
    expect plain_way(batch) is some(plain) and covers(batch.pricing.press, batch.needs, plain)
  }
}

test "boxes are planned apart only if that could be cheaper" {
  job = Job {
    ..small_job(),
    stocks: [linen_with_back_plates()],
    cards: small_job().cards.map(card => Card { ..card, stock: 0 }),
  }

  batch = Batch(0, job.stocks[0], cards_to_print(job, Demand.of(job))[0])
  cost: Cost = 2 * 100_0000 + (83 + 9) * 5000
  expect way_apart(batch, 1, cost + 1) is some(way) and batch.pricing.cost(way) == cost
  expect way_apart(batch, 1, cost) is none
}

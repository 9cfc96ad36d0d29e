import ./demand { Demand }
import ./games { Game }
import ./job { Card, Job }
import ./job_file
import ./models { covers }
import ./samples { linen_with_back_plates, small_job }

// A run checks only the way that's chosen, but the creator is shown the price of each.
test "every way that's compared could be printed, and leaves no card short" (game: Game) {
  set_time_limit(120s)
  job = job_file.parse(each(game.without_savings(), game).scaled_down().file())
  (demand, same_back) = (Demand.of(job), job.first_with_same_back())
  for stock, cards in job.cards_by_stock() {
    batch = Batch.of(job, demand, stock, cards, same_back)
    ways = ways_to_print(batch, batch.boxes(job, demand, same_back), 1)
    expect ways.all(way => covers(batch.pricing.press, batch.needs, way))
    expect ways.all(way => batch.pricing.cost(way) >= batch.pricing.least_cost(batch.needs))
    expect plain_way(batch) is some(plain) and covers(batch.pricing.press, batch.needs, plain)
  }
}

test "boxes are planned apart only if that could be cheaper" {
  job = Job {
    ..small_job(),
    stocks: [linen_with_back_plates()],
    cards: small_job().cards.map(card => Card { ..card, stock: 0 }),
  }

  (demand, same_back) = (Demand.of(job), job.first_with_same_back())
  batch = Batch.of(job, demand, 0, [0, 1, 2], same_back)
  boxes = batch.boxes(job, demand, same_back)
  cost: Cost = 2 * 100_0000 + (83 + 9) * 5000
  expect apart(batch, boxes, 1, cost + 1) is some(way) and batch.pricing.cost(way) == cost
  expect apart(batch, boxes, 1, cost) is none
}

import ./job { Stock }
import ./models { SmallCounts, SmallQuote, covers, needs_of }
import ./samples { linen_with_back_plates }
import ./sharing { plate_count, with_own_plates }
import ./sheet { Grid }

test "cards are moved so that a plate can be shared, even if that takes more sheets" {
  pricing =
    Pricing(Stock { ..linen_with_back_plates(), grid: Grid { columns: 2, rows: 1 } }, [0, 0, 1, 1])
  needs = needs_of([100, 100, 90, 90])
  start = with_own_plates(pricing.press.fewest_layouts(needs))
  best = pricing.ranked(improve(pricing, needs, start, 100_000, 0))[0]
  expect best.map(one => one.run) == [100, 100] and plate_count(best) == 1
}

test "every way that's found can be printed on its plates, and the best is no worse than the start" (
  quote: SmallQuote,
  counts: SmallCounts,
  seed: u8,
) {
  stock = Stock { ..quote.stock(), plate_price: 3, back_plate_price: 5 }
  pricing = Pricing(stock, quote.backs.map(back => Size(back)))
  needs = needs_of(counts.map(count => Int(count)))
  start = pricing.settled(needs, with_own_plates(pricing.press.fewest_layouts(needs)))
  ways = improve(pricing, needs, start, 20_000, seed)
  expect ways.all(way => covers(pricing.press, needs, way) and quote.plates_fit(way))
  expect ways.any(way => pricing.candidate(way).rank(stock) <= pricing.candidate(start).rank(stock))
}

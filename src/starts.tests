import ./models { SmallCounts, SmallQuote, covers, needs_of }

test "a plate's positions go to its backs in proportion, and each gets one" {
  expect apportion([60, 1, 30], 10) == [6, 1, 3]
}

test "a start covers the needs, and fits its plates" (
  quote: SmallQuote,
  counts: SmallCounts,
  seed: u8,
) {
  pricing = Pricing(quote.stock(), quote.backs.map(back => Size(back)))
  needs = needs_of(counts.map(count => Int(count)))
  var rng = random.new(seed)
  way = by_backs(pricing, needs, edit rng)
  expect covers(pricing.press, needs, way) and quote.plates_fit(way)
}

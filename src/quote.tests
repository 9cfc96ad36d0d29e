import ./job { Break }
import ./samples { linen, linen_with_breaks }

test "every sheet costs the price of the largest break that its run reaches" {
  expect [1, 1149, 1150, 1999, 2000, 9000].map(run => sheet_price(linen_with_breaks(), run).units)
    == [5000, 5000, 3750, 3750, 3000, 3000]
  expect run_cost(linen_with_breaks(), 1200) == 450_0000
}

test "a run is lengthened to the first step past a break, but only if that's cheaper" {
  quote = Quote(Stock { ..linen_with_breaks(), run_step: 100 })
  expect [900, 1000, 1200, 1600, 1700, 2100].map(run => quote.cheapest_run(run))
    == [900, 1200, 1200, 1600, 2000, 2100]
}

test "a run can pass over a break that doesn't pay, to one that does" {
  breaks: List<Break> = [Break { length: 900, price: 0.49 }, Break { length: 1000, price: 0.1 }]
  expect Quote(Stock { ..linen(), breaks }).cheapest_run(201) == 1000
}

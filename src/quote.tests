import ./samples { linen_with_breaks }

test "every sheet costs the price of the largest break that its run reaches" {
  expect [1, 1149, 1150, 1999, 2000, 9000].map(run => sheet_price(linen_with_breaks(), run).units)
    == [5000, 5000, 3750, 3750, 3000, 3000]
  expect run_cost(linen_with_breaks(), 1200) == 450_0000
}

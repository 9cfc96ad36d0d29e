import ./samples { linen, linen_with_breaks }

fn way(layout_count: Int, sheets: Int, price: Int = 5000) -> Candidate {
  Candidate { layout_count, sheets, printing: sheets * price, is_chosen: false }
}

fn best_of(ways: [(Int, Int)]) -> Int? {
  find_best(linen(), ways.map(((layout_count, sheets)) => way(layout_count, sheets)))
}

// One layout's plates cost as much as 200 sheets.
test "the cheapest is chosen, and a tie goes to fewer layouts, in whatever order they come" {
  expect best_of([]) is none
  expect best_of([(1, 500), (2, 299), (3, 100)]) == 1
  expect best_of([(1, 500), (2, 300)]) == 0
  expect best_of([(3, 100), (2, 300), (1, 501)]) == 1
}

test "a tie in cost and layouts goes to fewer sheets" {
  expect find_best(linen_with_breaks(), [way(1, 2000, 3000), way(1, 1600, 3750)]) == 1
}

test "with breaks, a way is shown for what its sheets cost, and not for their number" {
  expect not way(2, 1000).is_worth_showing(linen_with_breaks(), [way(1, 1200, 3750)])
  expect way(3, 3450, 3750).is_worth_showing(linen_with_breaks(), [way(2, 3000, 4500)])
}

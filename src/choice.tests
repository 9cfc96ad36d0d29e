import ./samples { linen }

fn best_of(ways: [(Int, Int)]) -> Int? {
  candidates =
    ways.map(((layout_count, sheets)) => Candidate { layout_count, sheets, is_chosen: false })
  find_best(linen(), candidates)
}

// One layout's plates cost as much as 200 sheets.
test "the cheapest is chosen, and a tie goes to fewer layouts, in whatever order they come" {
  expect best_of([]) is none
  expect best_of([(1, 500), (2, 299), (3, 100)]) == 1
  expect best_of([(1, 500), (2, 300)]) == 0
  expect best_of([(3, 100), (2, 300), (1, 501)]) == 1
}

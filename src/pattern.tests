import ./models { SmallCounts, SmallMinimum, SmallPositions, best_total, covers, needs_of }

test "a card that's needed more repeats more" {
  press = Press { positions: 6, minimum_run: 1 }
  expect press.one_layout(needs_of([330, 110, 54])) == Pattern { run: 110, cards: [0, 0, 0, 1, 2] }
}

test "one layout has the shortest possible run" (
  counts: SmallCounts,
  positions: SmallPositions,
  minimum_run: SmallMinimum,
) {
  press = Press { positions, minimum_run }
  needs = needs_of(counts.map(count => Int(count)))
  found = press.one_layout(needs)
  expect found?.run == best_total(press, needs, 1)
  if found is some(one) { expect covers(press, needs, [one]) }
}

test "cards with like needs share a layout" {
  press = Press { positions: 2, minimum_run: 1 }
  expect press.fewest_layouts(needs_of([10, 90, 12, 100, 4])) == [
    Pattern { run: 100, cards: [3, 1] },
    Pattern { run: 12, cards: [2, 0] },
    Pattern { run: 2, cards: [4, 4] },
  ]
}

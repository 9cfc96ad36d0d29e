import ./models { SmallCounts, SmallMinimum, SmallPositions, covers, needs_of }
import ./pattern { total_run }
import ./sheet_gap { SheetGap }

test "a guess finishes the cards that suit its run, and then wastes as little as it can" {
  needs = needs_of([35, 19, 4, 8])
  expect fill(Press { positions: 4, minimum_run: 1 }, needs, 10, 1) == [1, 1, 0, 0]
  expect fill(Press { positions: 6, minimum_run: 1 }, needs, 10, 1) == [1, 1, 0, 0, 0, 3]
}

type LayoutCount = Int where 1 <= it <= 4

test "whatever is proposed covers the needs, within the limits that were set" (
  counts: SmallCounts,
  positions: SmallPositions,
  minimum_run: SmallMinimum,
  count: LayoutCount,
  most_sheets: u8,
  seed: u8,
) {
  press = Press { positions, minimum_run }
  needs = needs_of(counts.map(small => Int(small)))
  previous = List.filled(2, Pattern { run: 7, cards: [0] })
  var rng = random.new(seed), budget = Budget(100_000)
  gap = SheetGap { press, count, most_sheets }
  found = rework(gap, needs, previous, edit rng, edit budget) else return
  expect covers(press, needs, found) and found.size == count and total_run(found) <= most_sheets
}

test "two layouts can become three with fewer sheets" {
  press = Press { positions: 2, minimum_run: 1 }
  needs = needs_of([100, 100, 30, 10])
  previous = press.fewest_layouts(needs)
  expect total_run(previous) == 130

  gap = SheetGap { press, count: 3, most_sheets: 120 }
  var rng = random.new(1), budget = Budget(1_000_000), successes = 0
  for _ in 0..100 {
    if rework(gap, needs, previous, edit rng, edit budget) is not none { successes += 1 }
  }

  expect successes > 0
}

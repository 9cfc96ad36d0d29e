import random
import ./models { SmallCounts, SmallMinimum, SmallPositions, best_total, covers, needs_of }
import ./pattern { total_run }

fn solve(press: Press, counts: [Int], most_sheets: Int) -> Int? {
  needs = needs_of(counts)
  var budget = Budget(1_000_000)
  found = try two_layouts(press, needs, most_sheets, edit budget)
  expect covers(press, needs, found) and not budget.is_spent()
  total_run(found)
}

test "two layouts have the fewest possible sheets" (
  counts: SmallCounts,
  positions: SmallPositions,
  minimum_run: SmallMinimum,
) {
  press = Press { positions, minimum_run }
  plain = counts.map(count => Int(count))
  expect solve(press, plain, 100) == best_total(press, needs_of(plain), 2)
}

// This is the cat food order of the template design problem, number 2 in CSPLib.
test "the published optimum is found, and nothing below it" {
  press = Press { positions: 9, minimum_run: 1 }
  cat_food = [250, 255, 260, 500, 500, 800, 1100]
  expect solve(press, cat_food, 418) == 418
  expect solve(press, cat_food, 417) is none
}

test "long runs aren't tried one by one, even where many of them tie" {
  press = Press { positions: 4, minimum_run: 1 }
  expect solve(press, [900_000_000, 900_000_000, 900_000_000, 900_000_000], 2_000_000_000)
    == 900_000_000
  expect solve(press, [900_000_000, 900_000_000, 900_000_000, 7, 7, 7], 2_000_000_000) is not none
}

test "a knapsack's table is right on a sheet of any size" (seed: u64) {
  var rng = random.new(seed), budget = Budget(1_000_000)
  positions = rng.between(1, each(3 * lanes, 2 * many_positions))
  runs = Runs { long: rng.between(1, 30), short: rng.between(1, 30) }
  most = positions * (runs.long + runs.short) / 2
  needs = needs_of(List.filled_by(rng.between(1, 5), _ => rng.between(1, most)))

  var fewest = List.filled(positions + 1, 0)
  for need in needs {
    fewest = List.filled_by(positions + 1, free => {
      var best = positions + 1
      for taken in 0..=free {
        missing = max(need.count - taken * runs.long, 0)
        best = min(best, fewest[free - taken] + missing.ceil_div(runs.short))
      }

      best
    })
  }

  var knapsack = Knapsack(Press { positions, minimum_run: 1 }, needs)
  fits = knapsack.may_fit(runs, runs, edit budget)
  expect fits == (fewest[positions] <= positions)
  if fits {
    expect List.filled_by(positions + 1, free => knapsack.on_short(free)) == fewest
  }
}

test "a spent budget stops the search" {
  var budget = Budget(0)
  expect two_layouts(Press { positions: 2, minimum_run: 1 }, needs_of([5]), 9, edit budget) is none
}

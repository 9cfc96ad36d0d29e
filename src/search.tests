import ./models { SmallCounts, SmallMinimum, SmallPositions, best_total, covers, needs_of }
import ./pattern { total_run }

// Returns the layouts and sheets of the cheapest that's found, when a sheet costs 1.
fn cheapest(press: Press, counts: [Int], plate_price: Int, work_per_card: Int) -> (Int, Int) {
  needs = needs_of(counts)
  found =
    search(press, needs, work_per_card, 0, (layouts, sheets) => layouts * plate_price + sheets)
  expect found.all(patterns => covers(press, needs, patterns))
  found
      .map(patterns => (patterns.size, total_run(patterns)))
      .min_by(((layouts, sheets)) => (layouts * plate_price + sheets, layouts))
    else panic("none found")
}

// These orders and their optimums are from the template design problem, number 2 in CSPLib.
test "cheaper plates buy more layouts, each with the fewest possible sheets" {
  press = Press { positions: 9, minimum_run: 1 }
  cat_food = [250, 255, 260, 500, 500, 800, 1100]
  expect cheapest(press, cat_food, 133, 40_000) == (1, 550)
  expect cheapest(press, cat_food, 131, 40_000) == (2, 418)
  expect cheapest(press, cat_food, 9, 40_000) == (3, 408)
}

test "thirty kinds of herb carton are planned as well as they can be" {
  press = Press { positions: 42, minimum_run: 1 }
  var herbs = List<Int>()
  for (kinds, count) in [
    (2, 60),
    (7, 70),
    (4, 80),
    (6, 90),
    (4, 100),
    (1, 150),
    (4, 230),
    (2, 280),
  ] {
    herbs.grow_by(kinds, count)
  }

  expect cheapest(press, herbs, 30, 10_000) == (1, 115)
  expect cheapest(press, herbs, 10, 10_000) == (2, 87)
  expect cheapest(press, herbs, 1, 10_000) == (3, 84)
}

test "a small problem costs no more than the best of every plan with up to three layouts" (
  counts: SmallCounts,
  positions: SmallPositions,
  minimum_run: SmallMinimum,
  plate_price: SmallMinimum,
) {
  set_time_limit(120s)
  press = Press { positions, minimum_run }
  plain = counts.map(count => Int(count))
  (layouts, sheets) = cheapest(press, plain, plate_price, 100_000)
  for count in 1..=3 {
    best = best_total(press, needs_of(plain), count) else continue
    expect layouts * plate_price + sheets <= count * plate_price + best
  }
}

test "two more layouts are found to pay where one more doesn't" {
  expect cheapest(Press { positions: 3, minimum_run: 1 }, [14, 23, 22], 1, 10_000) == (3, 20)
  expect cheapest(Press { positions: 3, minimum_run: 3 }, [20, 11, 13, 9, 15], 1, 10_000) == (3, 23)
}

// These were the hardest of 150,000 small problems, and a tenth of this budget misses them.
test "the hardest small problems are solved" {
  expect cheapest(Press { positions: 4, minimum_run: 3 }, [23, 20, 21, 15, 16], 1, 100_000)
    == (3, 24)
  expect cheapest(Press { positions: 4, minimum_run: 6 }, [21, 17, 19, 23, 7], 1, 100_000)
    == (3, 22)
  expect cheapest(Press { positions: 4, minimum_run: 1 }, [16, 24, 10, 21, 1], 1, 100_000)
    == (3, 18)
  expect cheapest(Press { positions: 4, minimum_run: 3 }, [19, 20, 14, 18, 13], 1, 100_000)
    == (3, 21)
}

test "with no budget, the fewest layouts still cover the needs" {
  expect cheapest(Press { positions: 2, minimum_run: 1 }, [10, 90, 12, 100, 4], 1, 0) == (3, 114)
}

import ./demand { Demand }
import ./plan { Layout }
import ./samples { small_job }

test "neighboring piles of one card are a range, and blanks are left out" {
  expect piles_by_card([[4, 7, 7], [7, 4, none]]) == Map.of_pairs([(4, "A1, B2"), (7, "A2-A3, B1")])
}

test "a card that's on several layouts is gathered from all of them" {
  job = small_job()
  plan = Plan.checked(job, Demand.of(job), [
    Layout { stock: 0, run: 110, cards: [0, 1] },
    Layout { stock: 1, run: 54, cards: [2] },
    Layout { stock: 0, run: 55, cards: [0, 0, 0, 0] },
  ])
  expect sources(plan)
    == [["layout 1: A1", "layout 3: A1-A3, B1"], ["layout 1: A2"], ["layout 2: A1"]]
}

import ./job { Job }
import ./planner { plan_job }
import ./samples { linen_with_back_plates, small_job }

test "money is never rounded" {
  expect money(0) == "0.00"
  expect money(1234_5000) == "1,234.50"
  expect money(10) == "0.001"
  expect money(7_0425) == "7.0425"
  expect money(i128(1_000_000_000_0000) * 1_000_000_000) == "1,000,000,000,000,000,000.00"
}

test "a deck that isn't printed is pointed out" {
  job = Job { ..small_job(), pledges: [] }
  expect write(plan_job(job, 1))
    .contains("DECK Base: not printed, as it has no backers and no spares\n")
}

test "only a stock that prices its back plates has them in a bill and in its layouts" {
  job = Job { ..small_job(), stocks: [small_job().stocks[1], linen_with_back_plates()] }
  plan = write(plan_job(job, 1))
  expect plan.count("Front plates") == 1 and plan.count("Back plates") == 1
  expect plan.count("back plate") == 1 and plan.contains("upright.\n  Make back plate 1.\n\n")
}

import ./job { Job }
import ./planner { plan_job }
import ./samples { small_job }

test "money is never rounded" {
  expect money(0) == "0.00"
  expect money(1234_5000) == "1,234.50"
  expect money(10) == "0.001"
  expect money(7_0425) == "7.0425"
  expect money(i128(1_000_000_000_0000) * 1_000_000_000) == "1,000,000,000,000,000,000.00"
}

test "a deck that isn't printed is pointed out" {
  job = Job { ..small_job(), pledges: [] }
  expect write(plan_job(job, 1))
    .contains("DECK Base: not printed, as it has no backers and no spares\n")
}

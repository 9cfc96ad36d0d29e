import ./job { Reward }
import ./samples { small_job }

fn base_only(backers: Count, spoilage: Percent) -> Job {
  pledge = Pledge { backers, rewards: [Reward { deck: 0, copies: 1 }] }
  Job { ..small_job(), spoilage, pledges: [pledge] }
}

test "pledges, spoilage, spares and copies all add to the demand" {
  expect Demand.of(small_job()) == Demand {
    orders: [Order { pledged: 100, spare: 10 }, Order { pledged: 40, spare: 14 }],
    needed: [330, 110, 54],
  }
}

test "the allowance is rounded up to a whole deck" {
  expect Demand.of(base_only(1, 0.01)).needed[..2] == [6, 2]
  expect Demand.of(base_only(1000, 0)).needed[..2] == [3000, 1000]
  expect Demand.of(base_only(1000, 5.27)).needed[..2] == [3159, 1053]
}

test "a deck that nobody pledged for needs only its spares" {
  expect Demand.of(base_only(0, 50)).needed == [0, 0, 10]
}

test "a demand is refused only once it passes the limit" {
  expect Demand.of(base_only(333_333_333, 0)).needed[0] == 999_999_999
  expect Demand.of(base_only(333_333_334, 0)) fails TooMany { deck: "Base" }

  pledge = Pledge { backers: max_count, rewards: [Reward { deck: 1, copies: max_count }] }
  expect Demand.of(Job { ..small_job(), pledges: List.filled(20, pledge) }) fails TooMany {
    deck: "Bonus",
  }
}

import ./samples { small_job }

test "backs are numbered in the order that they first appear" {
  cards = ["Lair", "Ember", "Lair", "Frost"].map(back => Card { ..small_job().cards[0], back })
  expect number_backs(cards) == [0, 1, 0, 2]
}

test "a back's rank is how many different backs come before it" (numbers: List<BackNumber>) {
  for at, rank in rank_backs(numbers) {
    expect rank == Set.of(numbers).count(other => other < numbers[at])
  }
}

expect rank_backs([7, 2, 7, 40]) == [1, 0, 1, 2]

// Numbers a job's backs. This is the only place that puts them in order, so the codes b1, b2 and so
// on always agree with the order that backs lie in on a shared plate.
import ./job { Card }

// Backs are numbered from 0, in the order that they first appear among the job's cards.
pub type BackNumber = Size

// Returns the number of each card's back.
pub fn number_backs(cards: [Card]) -> List<BackNumber> {
  claim result.size == cards.size
  claim every one in 0..cards.size, other in 0..cards.size {
    (result[one] == result[other]) == (cards[one].back == cards[other].back)
  }

  numbers = numbers_by_name(cards)
  cards.map(card => numbers[card.back])
}

fn numbers_by_name(cards: [Card]) -> Map<Text, BackNumber> {
  claim every card in cards { result.has(card.back) }
  claim every one, number in result {
    every other, other_number in result {
      if number == other_number { one == other }
    }
  }

  var numbers = Map<Text, BackNumber>()
  for card in cards {
    invariant every _, number in numbers { number < numbers.size }

    if not numbers.has(card.back) { numbers[card.back] = numbers.size }
  }

  numbers
}

// A back's place, from 0, among just the backs that one search deals with. The search keeps a count
// for each back, so it can't have gaps for those on other stocks.
pub type BackRank = Size

// Closes the gaps between these numbers, and keeps their order.
pub fn rank_backs(numbers: [BackNumber]) -> List<BackRank> {
  var present = numbers.sorted()
  present.dedup()
  numbers.map(number => BackRank(present.partition_point(other => other < number)))
}

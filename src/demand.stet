// Works out how many decks and cards the pledges and spares require.
import ./job { Count, Job, Percent, Pledge, Reward, max_count }

// How many of one deck to make.
pub data Order { pledged: Count, spare: Count }

// These have an item for each of the job's decks, and for each of its cards.
pub data Demand { orders: List<Order>, needed: List<Count> }

pub data TooMany { deck: Text }

TooMany is Shown {
  fn text(self) -> Text {
    "the deck {@deck} needs more than {max_count.with_commas()} of one card"
  }
}

pub spec fn decks_per_backer(rewards: [Reward], deck: Int) -> Int {
  rewards.sum(reward => if reward.deck == deck { reward.copies } else { 0 })
}

pub spec fn decks_pledged(pledges: [Pledge], deck: Int) -> Int {
  pledges.sum(pledge => pledge.backers * decks_per_backer(pledge.rewards, deck))
}

// The pledged decks with the spoilage allowance on top, rounded up to whole decks, and the spares.
pub spec fn decks_required(job: Job, deck: Int) -> Int {
  require 0 <= deck < job.decks.size

  with_spoilage = decks_pledged(job.pledges, deck) * (10_000 + job.spoilage.units)
  with_spoilage.ceil_div(10_000) + job.decks[deck].spares
}

pub spec fn cards_required(job: Job, card: Int) -> Int {
  require 0 <= card < job.cards.size

  job.cards[card].copies * decks_required(job, job.cards[card].deck)
}

// The limit is the one in NOTES.md, and not `max_count`, so that the code can't lower it unnoticed.
// The limit on decks follows from the one on cards, unless the deck is empty.
spec fn deck_is_within_limits(job: Job, deck: Int) -> Bool {
  require 0 <= deck < job.decks.size

  decks_required(job, deck) <= 1_000_000_000 and every card in 0..job.cards.size {
    if job.cards[card].deck == deck { cards_required(job, card) <= 1_000_000_000 }
  }
}

pub spec fn is_within_limits(job: Job) -> Bool {
  every deck in 0..job.decks.size { deck_is_within_limits(job, deck) }
}

fn count_pledged(pledges: [Pledge], deck_count: Size) -> List<i128> {
  claim result.size == deck_count
  claim every deck in 0..deck_count { result[deck] == decks_pledged(pledges, deck) }

  var totals = List.filled(deck_count, i128(0))
  for at, pledge in pledges {
    for done, reward in pledge.rewards {
      invariant every deck in 0..deck_count {
        totals[deck]
          == decks_pledged(pledges[..at], deck)
            + pledge.backers * decks_per_backer(pledge.rewards[..done], deck)
      }

      totals[reward.deck] += pledge.backers * reward.copies
    }
  }

  totals
}

// The allowance is in whole decks, since a spare card is little use without the rest of its deck.
fn allowance(pledged: Count, spoilage: Percent) -> Int {
  // It's the fewest decks that make up that percentage.
  claim result * 10_000 >= pledged * spoilage.units > (result - 1) * 10_000

  (pledged * spoilage.units).ceil_div(10_000)
}

// Returns none if the numbers are too large.
fn order_of(job: Job, deck: Size, total_pledged: i128) -> Order? {
  require deck < job.decks.size
  proved require total_pledged == decks_pledged(job.pledges, deck)
  claim (result is none) == (decks_required(job, deck) > max_count)
  claim if result is some(order) {
    order.pledged == decks_pledged(job.pledges, deck)
      and order.pledged + order.spare == decks_required(job, deck)
  }

  pledged = try Count.of(total_pledged)
  spare = try Count.of(allowance(pledged, job.spoilage) + job.decks[deck].spares)
  if pledged + spare > max_count { return none }
  Order { pledged, spare }
}

pub spec fn Demand.is_for(self, job: Job) -> Bool {
  @orders.size == job.decks.size
    and @needed.size == job.cards.size
    and (every deck in 0..job.decks.size {
      @orders[deck].pledged == decks_pledged(job.pledges, deck)
        and @orders[deck].pledged + @orders[deck].spare == decks_required(job, deck)
    })
    and (every card in 0..job.cards.size { @needed[card] == cards_required(job, card) })
}

pub fn Demand.of(job: Job) -> Demand {
  claim succeeds == is_within_limits(job)
  claim if succeeds { result.is_for(job) }

  // A refusal names a deck that really is too large.
  claim if fails TooMany { deck: name } {
    any deck in 0..job.decks.size {
      job.decks[deck].name == name and not deck_is_within_limits(job, deck)
    }
  }

  pledged = count_pledged(job.pledges, job.decks.size)
  var orders = List<Order>(), needed = List<Count>()
  for index, deck in job.decks {
    orders.push(order_of(job, index, pledged[index]) else fail TooMany { deck: deck.name })
  }

  for card in job.cards {
    order = orders[card.deck]
    count = Count.of(card.copies * (order.pledged + order.spare))
      else fail TooMany { deck: job.decks[card.deck].name }
    needed.push(count)
  }

  Demand { orders, needed }
}

// Picks the card for each blank: of those that could go there, the one with the smallest surplus.
import ./backs { BackNumber, number_backs }
import ./plan { Plan }

// A card, and its surplus when it was queued.
data Entry { surplus: Int, card: Size }

fn comes_first(one: Entry, other: Entry) -> Bool {
  (one.surplus, one.card) < (other.surplus, other.card)
}

// The cards of one stock, with one back or with any.
data Group { stock: Size, back: BackNumber? }

// Each group has a queue, since trying every card for every blank is too slow in a large job.
pub type Filler {
  surplus: List<Int>,
  back_numbers: List<BackNumber>,
  queues: Map<Group, Heap<Entry>>,
}

pub fn Filler.new(plan: Plan) -> Filler {
  surplus = List.filled_by(plan.job.cards.size, card => plan.surplus(card))
  back_numbers = number_backs(plan.job.cards)
  var queues = Map<Group, Heap<Entry>>()
  for card, listed in plan.job.cards {
    if plan.demand.needed[card] == 0 { continue }
    for back in [none, some(back_numbers[card])] {
      edit queue = queues.get_or_insert(Group { stock: listed.stock, back }, Heap())
      queue.push(Entry { surplus: surplus[card], card }, comes_first)
    }
  }

  Filler { surplus, back_numbers, queues }
}

// Picks a card, and adds the run to its surplus. If the blank already has a back, `behind` is a
// card with that back.
pub fn Filler.pick(edit self, stock: Size, behind: Size?, run: Int) -> Size {
  edit queue = @queues[Group { stock, back: behind.map(card => @back_numbers[card]) }]
  loop {
    Entry { surplus, card } = queue.peek() else panic("a queue never loses a card")
    if surplus == @surplus[card] {
      @surplus[card] += run
      return card
    }

    // It has been picked since it was queued. A surplus only grows, so it needn't move until now.
    queue.replace_first(Entry { surplus: @surplus[card], card }, comes_first)
  }
}

// Cards that are planned together on one stock, in the terms that the search uses.
import ./backs { BackNumber, BackRank, number_backs, rank_backs }
import ./demand { Demand }
import ./job { Job, Stock }
import ./pattern { Need }
import ./pricing { Pricing }

// A card that somebody needs. `index` is its place in the job, and `copies` go into each deck.
pub data BatchCard { index: Size, copies: Int, needed: Int, back_number: BackNumber }

// For each stock, lists the cards to print, in the job's order.
pub fn cards_to_print(job: Job, demand: Demand) -> List<List<BatchCard>> {
  back_numbers = number_backs(job.cards)
  var by_stock = List.filled(job.stocks.size, List<BatchCard>())
  for index, card in job.cards {
    (needed, back_number) = (demand.needed[index], back_numbers[index])
    if needed == 0 { continue }
    by_stock[card.stock].push(BatchCard { index, copies: card.copies, needed, back_number })
  }

  by_stock
}

// In the search, a card goes by its place in `cards`.
pub type Batch {
  pub readonly stock: Size,
  pub readonly terms: Stock,
  pub readonly pricing: Pricing,
  pub readonly cards: List<BatchCard>,
  pub readonly needs: List<Need>,
}
  claim @pricing.quote.stock == @terms

pub fn Batch.new(stock: Size, terms: Stock, cards: [BatchCard]) -> Batch {
  needs = List.filled_by(cards.size, card => {
    Need { card, count: cards[card].needed.ceil_div(terms.run_step) }
  })

  // Backs only matter to the search if there are back plates to share.
  back_ranks = if terms.back_plate_price is none {
    List.filled(cards.size, BackRank(0))
  } else {
    rank_backs(cards.map(card => card.back_number))
  }

  Batch { stock, terms, pricing: Pricing(terms, back_ranks), cards, needs }
}

// A box is a stock's printed decks that are made in the same number. Returns the batch that each
// would be on a stock of its own, or none if there aren't from two to `most` boxes.
pub fn Batch.boxes(self, most: Int) -> List<Batch>? {
  boxes = @cards.group_by(card => card.needed / card.copies)
  if not (2 <= boxes.size <= most) { return none }
  boxes.map((_, cards) => Batch(@stock, @terms, cards))
}

// Finds the place in this batch of a card from one of its boxes.
pub fn Batch.place_of(self, card: BatchCard) -> Size {
  @cards.partition_point(other => other.index < card.index)
}

// Splits each card's need among its copies, unless there are more than `most` of those in all.
pub fn Batch.shares(self, most: Int) -> List<Need>? {
  if @cards.sum(card => card.copies) > most { return none }

  var shares = List<Need>()
  for need in @needs {
    copies = @cards[need.card].copies
    shares.grow_by(copies, Need { ..need, count: need.count.ceil_div(copies) })
  }

  shares
}

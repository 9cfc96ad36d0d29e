// One stock's part of a job, in the terms that the search uses.
import ./demand { Demand }
import ./job { Job, Stock }
import ./pattern { Need }
import ./pricing { Pricing }

// The most boxes that are also planned apart, since each takes a search of its own.
const most_boxes = 4

// The cards to print on one stock. Each Need's card is an index into `cards` and `copies`.
pub type Batch {
  pub readonly stock: Size,
  pub readonly terms: Stock,
  pub readonly pricing: Pricing,
  pub readonly cards: List<Size>,
  pub readonly copies: List<Int>,
  pub readonly needs: List<Need>,
  // one of the job's cards for each back that `pricing` has numbered
  pub readonly back_cards: List<Size>,
}
  claim @pricing.quote.stock == @terms

// `listed` has all of the stock's cards, including those that nobody needs. `same_back` is
// from Job.first_with_same_back, and is only read if the stock has separate back plates.
pub fn Batch.of(job: Job, demand: Demand, stock: Size, listed: [Size], same_back: [Size]) -> Batch {
  terms = job.stocks[stock]
  var cards = List<Size>(), needs = List<Need>()
  for index in listed {
    if demand.needed[index] == 0 { continue }
    needs.push(Need { card: cards.size, count: demand.needed[index].ceil_div(terms.run_step) })
    cards.push(index)
  }

  copies = cards.map(card => Int(job.cards[card].copies))
  firsts = cards.map(card => if terms.back_plate_price is none { 0 } else { same_back[card] })
  var back_cards = firsts.sorted()
  back_cards.dedup()
  backs = firsts.map(first => Size(back_cards.partition_point(other => other < first)))
  Batch { stock, terms, pricing: Pricing(terms, backs), cards, copies, needs, back_cards }
}

// A box is a stock's printed decks that are made in the same number. Returns the batch that each
// would be on a stock of its own, or nothing if they aren't to be planned apart.
pub fn Batch.boxes(self, job: Job, demand: Demand, same_back: [Size]) -> List<Batch> {
  if @terms.back_plate_price is none { return [] }

  boxes = @cards.group_by(card => demand.needed[card] / job.cards[card].copies)
  if not (2 <= boxes.size <= most_boxes) { return [] }
  boxes.map((_, cards) => Batch.of(job, demand, @stock, cards, same_back))
}

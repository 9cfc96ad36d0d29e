// A stock's quote as the search sees it, with runs counted in the printer's steps.
import ./draft { Draft }
import ./job { Stock }
import ./pattern { Need, Pattern, Press }
import ./quote { Quote }
import ./sharing { with_merged_plates }

// `backs` has the number of each card's back. They're all 0 if there are no back plates to share.
pub data Pricing { quote: Quote, press: Press, backs: List<Size> }

pub fn Pricing.new(stock: Stock, take backs: List<Size>) -> Pricing {
  minimum_run = stock.minimum_run.ceil_div(stock.run_step)
  Pricing {
    quote: Quote(stock),
    press: Press { positions: stock.grid.positions(), minimum_run },
    backs,
  }
}

// The cheapest run that's at least this long.
pub fn Pricing.lengthened(self, run: Int) -> Int {
  step = @quote.stock.run_step
  @quote.cheapest_run(max(run, @press.minimum_run) * step) / step
}

// Gives each layout its cheapest run and merges plates, which never adds to the cost. A longer run
// can make a position needless or let another run be shorter, so it goes on until nothing changes.
pub fn Pricing.settled(self, needs: [Need], take way: List<Pattern>) -> List<Pattern> {
  loop {
    next = Draft(needs, copy way).tidied_with(@press, run => @lengthened(run))
    if next == way { return with_merged_plates(way, @backs, @press.positions) }
    way = next
  }
}

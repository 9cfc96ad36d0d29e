// A stock's quote as the search sees it, with runs counted in the printer's steps.
import ./draft { Draft }
import ./job { Stock }
import ./pattern { Need, Pattern, Press }
import ./quote { Quote }

pub data Pricing { quote: Quote, press: Press }

pub fn Pricing.new(stock: Stock) -> Pricing {
  minimum_run = stock.minimum_run.ceil_div(stock.run_step)
  Pricing { quote: Quote(stock), press: Press { positions: stock.grid.positions(), minimum_run } }
}

// The cheapest run that's at least this long.
pub fn Pricing.lengthened(self, run: Int) -> Int {
  step = @quote.stock.run_step
  @quote.cheapest_run(max(run, @press.minimum_run) * step) / step
}

// Gives each layout its cheapest run, and never adds to the cost. A longer run can leave a position
// making only surplus, or let another run be shorter, so it goes on until nothing changes.
pub fn Pricing.settled(self, needs: [Need], take way: List<Pattern>) -> List<Pattern> {
  loop {
    next = Draft(needs, copy way).tidied_with(@press, run => @lengthened(run))
    if next == way { return way }
    way = next
  }
}

// A stock's quote as the search sees it, with runs counted in the printer's steps.
import ./backs { BackRank }
import ./choice { Candidate }
import ./draft { Draft }
import ./job { Price, Stock, max_count }
import ./pattern { Need, Pattern, Press, total_run }
import ./quote { Cost, Quote, plates_cost, price_after, run_cost, sheet_price }
import ./sharing { plate_count, with_merged_plates }

// A cost times `cost_scale`, plus a number of steps, so that a tie in cost goes to fewer sheets.
pub type Weight = i128

// It's more steps than the few layouts that are weighed at one time can have.
const cost_scale = 10 * max_count

pub fn weight_of(price: Price) -> Weight { i128(price.units) * cost_scale }

// `back_ranks` has the rank of each card's back. They're all 0 if there are no back plates to
// share.
pub data Pricing { quote: Quote, press: Press, back_ranks: List<BackRank>, back_count: Size }

pub fn Pricing.new(stock: Stock, take back_ranks: List<BackRank>) -> Pricing {
  minimum_run = stock.minimum_run.ceil_div(stock.run_step)
  Pricing {
    quote: Quote(stock),
    press: Press { positions: stock.grid.positions(), minimum_run },
    back_count: 1 + (back_ranks.max() else 0),
    back_ranks,
  }
}

// The cheapest run that's at least this long.
pub fn Pricing.lengthened(self, run: Int) -> Int {
  step = @quote.stock.run_step
  @quote.cheapest_run(max(run, @press.minimum_run) * step) / step
}

fn Pricing.step_weight(self, price: Price) -> Weight {
  weight_of(price) * @quote.stock.run_step + 1
}

// What each step of a run weighs.
pub fn Pricing.rate(self, run: Int) -> Weight {
  @step_weight(sheet_price(@quote.stock, run * @quote.stock.run_step))
}

pub fn Pricing.weight(self, run: Int) -> Weight { @rate(run) * run }

// No need, break or minimum calls for a longer run than this.
pub fn Pricing.longest_run(self) -> Int { max_count.ceil_div(@quote.stock.run_step) }

// The longest useful run that weighs at most `most`. It's below the minimum if there's none.
pub fn Pricing.longest_within(self, most: Weight) -> Int {
  reached = @quote.bargains.partition_point(run => @weight(run / @quote.stock.run_step) <= most)
  run = most / @step_weight(price_after(@quote.stock, reached))
  Int(min(max(run, 0), i128(@longest_run())))
}

// Gives each layout its cheapest run and merges plates, which never adds to the cost. A longer run
// can make a position needless or let another run be shorter, so it goes on until nothing changes.
pub fn Pricing.settled(self, needs: [Need], take way: List<Pattern>) -> List<Pattern> {
  loop {
    next = Draft(needs, copy way).tidied_with(@press, run => @lengthened(run))
    if next == way {
      return with_merged_plates(way, @back_ranks, @press.positions)
    }

    way = next
  }
}

pub fn Pricing.back_plates(self, way: [Pattern]) -> Size {
  if @quote.stock.back_plate_price is none { 0 } else { plate_count(way) }
}

pub fn Pricing.candidate(self, way: [Pattern]) -> Candidate {
  stock = @quote.stock
  Candidate {
    layout_count: way.size,
    back_plates: @back_plates(way),
    sheets: total_run(way) * stock.run_step,
    printing: way.sum(one => run_cost(stock, one.run * stock.run_step)),
    is_chosen: false,
  }
}

pub fn Pricing.cost(self, way: [Pattern]) -> Cost { @candidate(way).cost(@quote.stock) }

// The least that this many layouts and steps could cost. Sheets never cost less in several runs
// than in one.
fn Pricing.least_with(self, layout_count: Int, steps: Int) -> Cost {
  stock = @quote.stock
  run = @lengthened(max(steps, layout_count * @press.minimum_run))
  plates_cost(stock, layout_count, @back_count.ceil_div(@press.positions))
    + run_cost(stock, run * stock.run_step)
}

// No way to cover the needs costs less than this. Each back has to be on one of their cards.
pub fn Pricing.least_cost(self, needs: [Need]) -> Cost {
  several = @least_with(max(needs.size.ceil_div(@press.positions), 2), @press.fewest_sheets(needs))
  only = @press.one_layout(needs) else return several
  min(@least_with(1, only.run), several)
}

// Puts the best way first.
pub fn Pricing.ranked(self, take ways: List<List<Pattern>>) -> List<List<Pattern>> {
  ranks = List.filled_by(ways.size, at => (@candidate(ways[at]).rank(@quote.stock), at))
  ranks.sorted().map(((_, at)) => replace(edit ways[at], []))
}

// Keeps the best way for each number of layouts, with the fewest first.
pub fn Pricing.cheapest_of_each_size(self, take ways: List<List<Pattern>>) -> List<List<Pattern>> {
  var kept = @ranked(ways)
  kept.sort_by(way => way.size)
  kept.dedup_by(way => way.size)
  kept
}

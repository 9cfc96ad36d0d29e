// What the printer charges for a stock's plates and runs.
import ./job { Price, Stock }

// An exact amount of money, in ten-thousandths. A total can be too large for a Decimal.
pub type Cost = i128

// The price of the largest break that a run reaches, or the plain price if it reaches none.
pub spec fn quoted_price(stock: Stock, run: Int) -> Int {
  largest =
    stock.breaks.find_last_where(one => one.length <= run) else return stock.sheet_price.units
  stock.breaks[largest].price.units
}

pub spec fn quoted_run(stock: Stock, run: Int) -> Int { run * quoted_price(stock, run) }

fn breaks_reached(stock: Stock, run: Int) -> Int {
  stock.breaks.partition_point(one => one.length <= run)
}

// The price of a sheet in a run that reaches this many breaks.
pub fn price_after(stock: Stock, reached: Int) -> Price {
  if reached == 0 { stock.sheet_price } else { stock.breaks[reached - 1].price }
}

pub fn sheet_price(stock: Stock, run: Int) -> Price {
  claim result.units == quoted_price(stock, run)

  price_after(stock, breaks_reached(stock, run))
}

pub fn run_cost(stock: Stock, run: Int) -> Cost {
  claim result == quoted_run(stock, run)

  i128(run) * sheet_price(stock, run).units
}

pub spec fn quoted_back_plate(stock: Stock) -> Int { stock.back_plate_price?.units else 0 }

pub fn plates_cost(stock: Stock, layout_count: Int, back_plates: Int) -> Cost {
  claim result == layout_count * stock.plate_price.units + back_plates * quoted_back_plate(stock)

  for_layouts = i128(layout_count) * stock.plate_price.units
  back_price = stock.back_plate_price else return for_layouts
  for_layouts + i128(back_plates) * back_price.units
}

// No run that the printer takes, from `shortest` up, costs less than this one.
pub spec fn is_cheapest_from(stock: Stock, run: Int, shortest: Int) -> Bool {
  every other: Int {
    if other >= shortest and other % stock.run_step == 0 {
      quoted_run(stock, run) <= quoted_run(stock, other)
    }
  }
}

// `bargains` has the cheapest run that reaches each break, so that nothing has to try every break.
pub type Quote { pub readonly stock: Stock, pub readonly bargains: List<Int> }
  claim @bargains.size == @stock.breaks.size and every at in 0..@bargains.size {
    is_bargain(@stock, @bargains[at], @stock.breaks[at].length)
  }

spec fn is_bargain(stock: Stock, run: Int, shortest: Int) -> Bool {
  run >= shortest and run % stock.run_step == 0 and is_cheapest_from(stock, run, shortest)
}

fn run_or_bargain(stock: Stock, bargains: [Int], run: Int) -> Int {
  proved require run >= 0, run % stock.run_step == 0, bargains.size == stock.breaks.size
  proved require every at, one in stock.breaks {
    if one.length > run { is_bargain(stock, bargains[at], one.length) }
  }

  claim is_bargain(stock, result, run)

  longer = bargains.get(breaks_reached(stock, run)) else return run
  if run_cost(stock, longer) < run_cost(stock, run) { longer } else { run }
}

pub fn Quote.new(stock: Stock) -> Quote {
  claim result.stock == stock

  var bargains = List.filled(stock.breaks.size, 0)
  for at, one in reverse stock.breaks {
    invariant every done in at..stock.breaks.size {
      is_bargain(stock, bargains[done], stock.breaks[done].length)
    }

    bargains[at] = run_or_bargain(stock, bargains, one.length.round_up(stock.run_step))
  }

  Quote { stock, bargains }
}

// Returns the cheapest run that's at least this long. A tie goes to the shorter one.
pub fn Quote.cheapest_run(self, run: Int) -> Int {
  require run >= 0, run % @stock.run_step == 0
  claim is_bargain(@stock, result, run)
  claim (result == run) == is_cheapest_from(@stock, run, run)

  run_or_bargain(@stock, @bargains, run)
}

// What the printer charges for a stock's plates and runs.
import ./job { Price, Stock }

// An exact amount of money, in ten-thousandths. A total can be too large for a Decimal.
pub type Cost = i128

// The price of the largest break that a run reaches, or the plain price if it reaches none.
pub spec fn quoted_price(stock: Stock, run: Int) -> Int {
  largest =
    stock.breaks.find_last_where(one => one.length <= run) else return stock.sheet_price.units
  stock.breaks[largest].price.units
}

pub spec fn quoted_run(stock: Stock, run: Int) -> Int { run * quoted_price(stock, run) }

fn breaks_reached(stock: Stock, run: Int) -> Int {
  stock.breaks.partition_point(one => one.length <= run)
}

pub fn sheet_price(stock: Stock, run: Int) -> Price {
  claim result.units == quoted_price(stock, run)

  reached = breaks_reached(stock, run)
  if reached == 0 { stock.sheet_price } else { stock.breaks[reached - 1].price }
}

pub fn run_cost(stock: Stock, run: Int) -> Cost {
  claim result == quoted_run(stock, run)

  i128(run) * sheet_price(stock, run).units
}

pub fn plates_cost(stock: Stock, layout_count: Int) -> Cost {
  claim result == layout_count * stock.plate_price.units

  i128(layout_count) * stock.plate_price.units
}

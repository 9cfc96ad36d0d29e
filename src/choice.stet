// Chooses among the ways to print one stock's cards, and says what makes a choice right.
import ./job { Stock }
import ./plan { Layout, cost_of }

// One way to print a stock's cards, which the report compares with the others.
pub data Candidate { layout_count: Int, sheets: Int, is_chosen: Bool }

spec fn Candidate.price(self, stock: Stock) -> Int {
  @layout_count * stock.plate_price.units + @sheets * stock.sheet_price.units
}

// It's cheaper, or it costs the same and has no more layouts to sort.
spec fn Candidate.is_as_good_as(self, other: Candidate, stock: Stock) -> Bool {
  @price(stock) < other.price(stock)
    or (@price(stock) == other.price(stock) and @layout_count <= other.layout_count)
}

pub spec fn is_best_choice(stock: Stock, candidates: [Candidate]) -> Bool {
  every one in candidates, other in candidates {
    if one.is_chosen { one.is_as_good_as(other, stock) }
  }
}

pub spec fn layouts_on(layouts: [Layout], stock: Int) -> Int {
  layouts.count(layout => layout.stock == stock)
}

pub spec fn sheets_on(layouts: [Layout], stock: Int) -> Int {
  layouts.sum(layout => if layout.stock == stock { layout.run } else { 0 })
}

// Exactly one candidate is chosen, and it has the layouts and sheets that are printed on its stock.
// There are no candidates only if nothing is printed on it.
pub spec fn choice_is_printed(candidates: [Candidate], layouts: [Layout], stock: Int) -> Bool {
  if candidates.size == 0 { return layouts_on(layouts, stock) == 0 }

  candidates.count(one => one.is_chosen) == 1 and every one in candidates {
    if one.is_chosen {
      one.layout_count == layouts_on(layouts, stock) and one.sheets == sheets_on(layouts, stock)
    }
  }
}

pub proof fn other_stocks_are_ignored(
  candidates: [Candidate],
  first: [Layout],
  second: [Layout],
  stock: Int,
) {
  spec together = choice_is_printed(candidates, first + second, stock)
  claim if every layout in second { layout.stock != stock } {
    together == choice_is_printed(candidates, first, stock)
  }

  claim if every layout in first { layout.stock != stock } {
    together == choice_is_printed(candidates, second, stock)
  }
}

pub fn find_best(stock: Stock, candidates: [Candidate]) -> Int? {
  claim (result is none) == candidates.is_empty()
  claim if result is some(best) {
    0 <= best < candidates.size
      and every other in candidates { candidates[best].is_as_good_as(other, stock) }
  }

  candidates.find_min_by(one => (cost_of(stock, one.layout_count, one.sheets), one.layout_count))
}

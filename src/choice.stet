// Chooses among the ways to print one stock's cards, and says what makes a choice right.
import ./job { Stock }
import ./plan { BackPlate, Layout }
import ./quote { Cost, plates_cost, quoted_back_plate, quoted_run }

// One way to print a stock's cards, which the report compares with the others. `printing` is what
// its sheets cost.
pub data Candidate {
  layout_count: Int,
  back_plates: Int = 0,
  sheets: Int,
  printing: Cost,
  is_chosen: Bool,
}

spec fn Candidate.price(self, stock: Stock) -> Int {
  @layout_count * stock.plate_price.units + @back_plates * quoted_back_plate(stock) + @printing
}

pub fn Candidate.cost(self, stock: Stock) -> Cost {
  claim result == @price(stock)

  plates_cost(stock, @layout_count, @back_plates) + @printing
}

// The better of two candidates has the lower rank.
pub fn Candidate.rank(self, stock: Stock) -> (Cost, Int, Int) {
  (@cost(stock), @layout_count, @sheets)
}

// Whether it saves anything over the candidates `above` it, which have fewer layouts.
pub fn Candidate.is_worth_showing(self, stock: Stock, above: [Candidate]) -> Bool {
  if not stock.has_savings() { return above.all(other => @sheets < other.sheets) }

  above.all(other => @printing < other.printing)
    or above.all(other => @cost(stock) < other.cost(stock))
}

// It's cheaper. A tie goes to fewer layouts, and then to fewer sheets.
spec fn Candidate.is_as_good_as(self, other: Candidate, stock: Stock) -> Bool {
  if @price(stock) != other.price(stock) { return @price(stock) < other.price(stock) }
  if @layout_count != other.layout_count { return @layout_count < other.layout_count }
  @sheets <= other.sheets
}

pub spec fn is_best_choice(stock: Stock, candidates: [Candidate]) -> Bool {
  every one in candidates, other in candidates {
    if one.is_chosen { one.is_as_good_as(other, stock) }
  }
}

pub spec fn layouts_on(layouts: [Layout], stock: Int) -> Int {
  layouts.count(layout => layout.stock == stock)
}

pub spec fn sheets_on(layouts: [Layout], stock: Int) -> Int {
  layouts.sum(layout => if layout.stock == stock { layout.run } else { 0 })
}

pub spec fn printing_on(layouts: [Layout], stock: Int, terms: Stock) -> Int {
  layouts.sum(layout => if layout.stock == stock { quoted_run(terms, layout.run) } else { 0 })
}

// Exactly one candidate is chosen, and it has the layouts and sheets that are printed on its stock,
// at what they cost. There are no candidates only if nothing is printed on it.
pub spec fn choice_is_printed(
  candidates: [Candidate],
  layouts: [Layout],
  stock: Int,
  terms: Stock,
) -> Bool {
  if candidates.size == 0 { return layouts_on(layouts, stock) == 0 }

  candidates.count(one => one.is_chosen) == 1 and every one in candidates {
    if one.is_chosen {
      one.layout_count == layouts_on(layouts, stock)
        and one.sheets == sheets_on(layouts, stock)
        and one.printing == printing_on(layouts, stock, terms)
    }
  }
}

pub spec fn plates_on(plates: [BackPlate], stock: Int) -> Int {
  plates.count(plate => plate.stock == stock)
}

pub spec fn chosen_plates_are_made(
  candidates: [Candidate],
  plates: [BackPlate],
  stock: Int,
) -> Bool {
  every one in candidates {
    if one.is_chosen { one.back_plates == plates_on(plates, stock) }
  }
}

pub proof fn other_stocks_are_ignored(
  candidates: [Candidate],
  first: [Layout],
  second: [Layout],
  stock: Int,
  terms: Stock,
) {
  spec together = choice_is_printed(candidates, first + second, stock, terms)
  claim if every layout in second { layout.stock != stock } {
    together == choice_is_printed(candidates, first, stock, terms)
  }

  claim if every layout in first { layout.stock != stock } {
    together == choice_is_printed(candidates, second, stock, terms)
  }
}

// A choice depends on the layouts' stocks and runs, and not on their cards.
pub proof fn cards_are_ignored(first: [Layout], second: [Layout], stock: Int, terms: Stock) {
  require first.size == second.size
  require every at, layout in first {
    layout.stock == second[at].stock and layout.run == second[at].run
  }

  claim layouts_on(first, stock) == layouts_on(second, stock)
  claim sheets_on(first, stock) == sheets_on(second, stock)
  claim printing_on(first, stock, terms) == printing_on(second, stock, terms)
}

pub fn find_best(stock: Stock, candidates: [Candidate]) -> Int? {
  claim (result is none) == candidates.is_empty()
  claim if result is some(best) {
    0 <= best < candidates.size
      and every other in candidates { candidates[best].is_as_good_as(other, stock) }
  }

  candidates.find_min_by(one => one.rank(stock))
}

// A plan that's safe to send to the printer. The search only proposes layouts, and this module
// decides whether they keep the rules, so nothing here depends on how they were found.
import ./demand { Demand, cards_required }
import ./job { Job, Stock }
import ./quote { Cost, Quote, is_cheapest_from, plates_cost, quoted_run, run_cost }
import ./sheet { Side }

// `cards` has the index of the job's card in each position, in reading order. Any positions after
// those are blank. `run` is how many copies of the sheet are printed.
pub data Layout { stock: Size, run: Int, cards: List<Size> }

pub type Fault = unprintable_layout | card_is_short | longer_run_is_cheaper

pub spec fn printer_accepts(stock: Stock, layout: Layout) -> Bool {
  layout.cards.size <= stock.grid.columns * stock.grid.rows
    and layout.run >= stock.minimum_run
    and layout.run % stock.run_step == 0
}

pub spec fn is_printable(job: Job, layout: Layout) -> Bool {
  layout.stock < job.stocks.size
    and printer_accepts(job.stocks[layout.stock], layout)
    and every card in layout.cards {
      card < job.cards.size and job.cards[card].stock == layout.stock
    }
}

// How many of a card come off the press.
pub spec fn cards_printed(layouts: [Layout], card: Int) -> Int {
  layouts.sum(layout => layout.run * layout.cards.count(other => other == card))
}

pub spec fn covers_demand(job: Job, layouts: [Layout]) -> Bool {
  every card in 0..job.cards.size { cards_printed(layouts, card) >= cards_required(job, card) }
}

pub spec fn no_longer_run_is_cheaper(job: Job, layouts: [Layout]) -> Bool {
  every layout in layouts {
    layout.stock < job.stocks.size
      and is_cheapest_from(job.stocks[layout.stock], layout.run, layout.run)
  }
}

// `printed` has an item for each of the job's cards.
pub type Plan {
  pub readonly job: Job,
  pub readonly demand: Demand,
  pub readonly layouts: List<Layout>,
  pub readonly printed: List<Int>,
}
  claim @demand.is_for(@job)
  claim every layout in @layouts { is_printable(@job, layout) }
  claim covers_demand(@job, @layouts)
  claim no_longer_run_is_cheaper(@job, @layouts)
  claim @printed.size == @job.cards.size
    and every card in 0..@printed.size { @printed[card] == cards_printed(@layouts, card) }

fn can_print(job: Job, layout: Layout) -> Bool {
  claim result == is_printable(job, layout)

  stock = job.stocks.get(layout.stock) else return false
  layout.cards.size <= stock.grid.positions()
    and layout.run >= stock.minimum_run
    and layout.run % stock.run_step == 0
    and layout.cards.all(card => card < job.cards.size and job.cards[card].stock == layout.stock)
}

fn has_cheapest_runs(job: Job, layouts: [Layout]) -> Bool {
  proved require every layout in layouts { is_printable(job, layout) }
  claim result == no_longer_run_is_cheaper(job, layouts)

  quotes = job.stocks.map(stock => Quote(stock))
  layouts.all(layout => quotes[layout.stock].cheapest_run(layout.run) == layout.run)
}

fn count_printed(layouts: [Layout], card_count: Size) -> List<Int> {
  claim result.size == card_count
  claim every card in 0..card_count { result[card] == cards_printed(layouts, card) }

  var printed = List.filled(card_count, 0)
  for at, layout in layouts {
    for position, card_here in layout.cards {
      invariant every card in 0..card_count {
        printed[card]
          == cards_printed(layouts[..at], card)
            + layout.run * layout.cards[..position].count(other => other == card)
      }

      printed[card_here] += layout.run
    }
  }

  printed
}

pub fn Plan.checked(take job: Job, take demand: Demand, take layouts: List<Layout>) -> Plan {
  proved require demand.is_for(job)
  claim if succeeds { result.job == old job and result.layouts == old layouts }
  claim succeeds
    == ((every layout in old layouts { is_printable(old job, layout) })
      and covers_demand(old job, old layouts)
      and no_longer_run_is_cheaper(old job, old layouts))

  if not layouts.all(layout => can_print(job, layout)) { fail Fault.unprintable_layout }
  if not has_cheapest_runs(job, layouts) { fail Fault.longer_run_is_cheaper }
  printed = count_printed(layouts, job.cards.size)
  for card, needed in demand.needed {
    if printed[card] < needed { fail Fault.card_is_short }
  }

  Plan { job, demand, layouts, printed }
}

pub fn Plan.surplus(self, card: Size) -> Int {
  require card < @job.cards.size
  claim result == cards_printed(@layouts, card) - cards_required(@job, card)
  claim result >= 0

  @printed[card] - @demand.needed[card]
}

// Returns the front and the back of a layout.
pub fn Plan.sides(self, index: Size) -> (Side, Side) {
  require index < @layouts.size
  spec shown = @layouts[index]
  spec grid = @job.stocks[shown.stock].grid
  claim grid.has_shape(result.0) and grid.has_shape(result.1)

  // The front shows the cards that were counted.
  claim every row in 0..grid.rows, column in 0..grid.columns {
    result.0[row][column] == shown.cards.get(row * grid.columns + column)
  }

  // The back is for the way that this stock is turned.
  claim every row in 0..grid.rows, column in 0..grid.columns, back_row in 0..grid.rows, back_column in 0..grid.columns {
    if grid.is_same_paper(@job.stocks[shown.stock].turn, row, column, back_row, back_column) {
      result.1[back_row][back_column] == result.0[row][column]
    }
  }

  layout = @layouts[index]
  stock = @job.stocks[layout.stock]
  front = stock.grid.front(layout.cards)
  back = stock.grid.back(stock.turn, front)
  (front, back)
}

// No card gets the wrong paper or finish, so two that need different ones never share a sheet.
pub proof fn cards_on_a_sheet_match(plan: Plan, layout: Layout, one: Size, other: Size) {
  require plan.layouts.has(layout), layout.cards.has(one), layout.cards.has(other)

  spec first = plan.job.stocks[plan.job.cards[one].stock]
  spec second = plan.job.stocks[plan.job.cards[other].stock]
  claim first.paper == second.paper and first.finish == second.finish
}

spec fn bill(job: Job, layouts: [Layout]) -> Int {
  layouts.sum(layout => if job.stocks.get(layout.stock) is some(stock) {
    stock.plate_price.units + quoted_run(stock, layout.run)
  } else {
    0
  })
}

pub fn Plan.cost(self) -> Cost {
  claim result == bill(@job, @layouts)

  var total: Cost = 0
  for layout in @layouts {
    stock = @job.stocks[layout.stock]
    total += plates_cost(stock, 1) + run_cost(stock, layout.run)
  }

  total
}

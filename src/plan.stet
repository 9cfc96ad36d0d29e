// A plan that's safe to send to the printer. The search only proposes layouts, and this module
// decides whether they keep the rules, so nothing here depends on how they were found.
import ./demand { Demand, cards_required }
import ./job { Job, Stock }
import ./quote {
  Cost, Quote, is_cheapest_from, plates_cost, quoted_back_plate, quoted_run, run_cost,
}
import ./sheet { Side, card_at }

// `cards` has the index of the job's card in each position, in reading order, or none for a blank.
// Any positions after those are blank too. `run` is how many copies of the sheet are printed.
// `back_plate` is an index into the plan's, or none if the stock has one price for both sides.
pub data Layout { stock: Size, run: Int, cards: List<Size?>, back_plate: Size? = none }

// `sample_cards` is laid out like a layout's cards. The plate prints each one's back behind its
// position, so any other card with that back would do as well.
pub data BackPlate { stock: Size, sample_cards: List<Size?> }

pub type Fault =
  | unprintable_layout
  | card_is_short
  | longer_run_is_cheaper
  | wrong_back_plate
  | unused_back_plate

pub spec fn printer_accepts(stock: Stock, layout: Layout) -> Bool {
  layout.cards.size <= stock.grid.columns * stock.grid.rows
    and layout.run >= stock.minimum_run
    and layout.run % stock.run_step == 0
}

pub spec fn is_printable(job: Job, layout: Layout) -> Bool {
  layout.stock < job.stocks.size
    and printer_accepts(job.stocks[layout.stock], layout)
    and every position in layout.cards {
      if position is some(card) {
        card < job.cards.size and job.cards[card].stock == layout.stock
      }
    }
}

pub spec fn repeats(cards: [Size?], card: Int) -> Int {
  cards.count(position => position is some(other) and other == card)
}

// How many of a card come off the press.
pub spec fn cards_printed(layouts: [Layout], card: Int) -> Int {
  layouts.sum(layout => layout.run * repeats(layout.cards, card))
}

pub spec fn covers_demand(job: Job, layouts: [Layout]) -> Bool {
  every card in 0..job.cards.size { cards_printed(layouts, card) >= cards_required(job, card) }
}

pub spec fn no_longer_run_is_cheaper(job: Job, layouts: [Layout]) -> Bool {
  every layout in layouts {
    layout.stock < job.stocks.size
      and is_cheapest_from(job.stocks[layout.stock], layout.run, layout.run)
  }
}

// The plate is for the layout's stock, and has each card's own back behind it.
pub spec fn BackPlate.serves(self, job: Job, layout: Layout) -> Bool {
  @stock == layout.stock and every position, front in layout.cards {
    if front is some(card) {
      card_at(@sample_cards, position) is some(behind)
        and job.cards.get(behind)?.back == job.cards.get(card)?.back
    }
  }
}

pub spec fn has_right_plate(job: Job, layout: Layout, plates: [BackPlate]) -> Bool {
  is_separate = job.stocks.get(layout.stock)?.back_plate_price is not none
  plate = layout.back_plate else return not is_separate
  is_separate and plate < plates.size and plates[plate].serves(job, layout)
}

pub spec fn uses_plate(layouts: [Layout], plate: Int) -> Bool {
  layouts.any(layout => layout.back_plate is some(used) and used == plate)
}

pub spec fn uses_every_plate(layouts: [Layout], plate_count: Int) -> Bool {
  every plate in 0..plate_count { uses_plate(layouts, plate) }
}

// `printed` has an item for each of the job's cards.
pub type Plan {
  pub readonly job: Job,
  pub readonly demand: Demand,
  pub readonly layouts: List<Layout>,
  pub readonly back_plates: List<BackPlate>,
  pub readonly printed: List<Int>,
}
  claim @demand.is_for(@job)
  claim every layout in @layouts { is_printable(@job, layout) }
  claim covers_demand(@job, @layouts)
  claim no_longer_run_is_cheaper(@job, @layouts)
  claim every layout in @layouts { has_right_plate(@job, layout, @back_plates) }
  claim uses_every_plate(@layouts, @back_plates.size)
  claim @printed.size == @job.cards.size
    and every card in 0..@printed.size { @printed[card] == cards_printed(@layouts, card) }

fn can_print(job: Job, layout: Layout) -> Bool {
  claim result == is_printable(job, layout)

  stock = job.stocks.get(layout.stock) else return false
  layout.cards.size <= stock.grid.positions()
    and layout.run >= stock.minimum_run
    and layout.run % stock.run_step == 0
    and layout.cards.all(position => {
      card = position else return true
      card < job.cards.size and job.cards[card].stock == layout.stock
    })
}

fn has_cheapest_runs(job: Job, layouts: [Layout]) -> Bool {
  proved require every layout in layouts { is_printable(job, layout) }
  claim result == no_longer_run_is_cheaper(job, layouts)

  quotes = job.stocks.map(stock => Quote(stock))
  layouts.all(layout => quotes[layout.stock].cheapest_run(layout.run) == layout.run)
}

fn plate_is_right(job: Job, layout: Layout, plates: [BackPlate]) -> Bool {
  proved require is_printable(job, layout)
  claim result == has_right_plate(job, layout, plates)

  is_separate = job.stocks[layout.stock].back_plate_price is not none
  index = layout.back_plate else return not is_separate
  plate = plates.get(index) else return false
  if not is_separate or plate.stock != layout.stock { return false }

  for position, front in layout.cards {
    card = front else continue
    behind = card_at(plate.sample_cards, position) else return false
    if behind >= job.cards.size or job.cards[behind].back != job.cards[card].back { return false }
  }

  true
}

fn all_plates_are_used(layouts: [Layout], plate_count: Size) -> Bool {
  claim result == uses_every_plate(layouts, plate_count)

  var is_used = List.filled(plate_count, false)
  for at, layout in layouts {
    invariant every plate in 0..plate_count { is_used[plate] == uses_plate(layouts[..at], plate) }

    if layout.back_plate is some(plate) { is_used[plate] = true }
  }

  not is_used.has(false)
}

fn count_printed(layouts: [Layout], card_count: Size) -> List<Int> {
  claim result.size == card_count
  claim every card in 0..card_count { result[card] == cards_printed(layouts, card) }

  var printed = List.filled(card_count, 0)
  for at, layout in layouts {
    for position, card_here in layout.cards {
      invariant every card in 0..card_count {
        printed[card]
          == cards_printed(layouts[..at], card)
            + layout.run * repeats(layout.cards[..position], card)
      }

      if card_here is some(index) { printed[index] += layout.run }
    }
  }

  printed
}

pub fn Plan.checked(
  take job: Job,
  take demand: Demand,
  take layouts: List<Layout>,
  take back_plates: List<BackPlate> = [],
) -> Plan {
  proved require demand.is_for(job)
  claim if succeeds {
    result.job == old job
      and result.layouts == old layouts
      and result.back_plates == old back_plates
  }

  claim succeeds
    == ((every layout in old layouts { is_printable(old job, layout) })
      and covers_demand(old job, old layouts)
      and no_longer_run_is_cheaper(old job, old layouts)
      and (every layout in old layouts { has_right_plate(old job, layout, old back_plates) })
      and uses_every_plate(old layouts, (old back_plates).size))

  if not layouts.all(layout => can_print(job, layout)) { fail Fault.unprintable_layout }
  if not has_cheapest_runs(job, layouts) { fail Fault.longer_run_is_cheaper }
  if not layouts.all(layout => plate_is_right(job, layout, back_plates)) {
    fail Fault.wrong_back_plate
  }

  if not all_plates_are_used(layouts, back_plates.size) { fail Fault.unused_back_plate }
  printed = count_printed(layouts, job.cards.size)
  for card, needed in demand.needed {
    if printed[card] < needed { fail Fault.card_is_short }
  }

  Plan { job, demand, layouts, back_plates, printed }
}

pub fn Plan.surplus(self, card: Size) -> Int {
  require card < @job.cards.size
  claim result == cards_printed(@layouts, card) - cards_required(@job, card)
  claim result >= 0

  @printed[card] - @demand.needed[card]
}

// A card whose back is printed behind a position of the front.
pub spec fn Plan.behind(self, layout: Layout, position: Int) -> Size? {
  plate = layout.back_plate else return card_at(layout.cards, position)
  card_at((try @back_plates.get(plate)).sample_cards, position)
}

// Returns the front and the back of a layout.
pub fn Plan.sides(self, index: Size) -> (Side, Side) {
  require index < @layouts.size
  spec shown = @layouts[index]
  spec grid = @job.stocks[shown.stock].grid
  claim grid.has_shape(result.0) and grid.has_shape(result.1)

  // The front shows the cards that were counted.
  claim every row in 0..grid.rows, column in 0..grid.columns {
    result.0[row][column] == card_at(shown.cards, row * grid.columns + column)
  }

  // The back is the layout's plate, for the way that this stock is turned.
  claim every row in 0..grid.rows, column in 0..grid.columns, back_row in 0..grid.rows, back_column in 0..grid.columns {
    if grid.is_same_paper(@job.stocks[shown.stock].turn, row, column, back_row, back_column) {
      result.1[back_row][back_column] == @behind(shown, row * grid.columns + column)
    }
  }

  layout = @layouts[index]
  stock = @job.stocks[layout.stock]
  front = stock.grid.front(layout.cards)
  back = if layout.back_plate is some(plate) {
    stock.grid.back(stock.turn, stock.grid.front(@back_plates[plate].sample_cards))
  } else {
    stock.grid.back(stock.turn, front)
  }

  (front, back)
}

// No card gets the wrong paper or finish, so two that need different ones never share a sheet.
pub proof fn cards_on_a_sheet_match(plan: Plan, layout: Layout, one: Size, other: Size) {
  require plan.layouts.has(layout), layout.cards.has(one), layout.cards.has(other)

  spec first = plan.job.stocks[plan.job.cards[one].stock]
  spec second = plan.job.stocks[plan.job.cards[other].stock]
  claim first.paper == second.paper and first.finish == second.finish
}

spec fn bill(job: Job, layouts: [Layout]) -> Int {
  layouts.sum(layout => if job.stocks.get(layout.stock) is some(stock) {
    stock.plate_price.units + quoted_run(stock, layout.run)
  } else {
    0
  })
}

spec fn back_plate_bill(job: Job, plates: [BackPlate]) -> Int {
  plates.sum(plate => if job.stocks.get(plate.stock) is some(stock) {
    quoted_back_plate(stock)
  } else {
    0
  })
}

pub fn Plan.cost(self) -> Cost {
  claim result == bill(@job, @layouts) + back_plate_bill(@job, @back_plates)

  var total: Cost = 0
  for layout in @layouts {
    stock = @job.stocks[layout.stock]
    total += plates_cost(stock, 1, 0) + run_cost(stock, layout.run)
  }

  for plate in @back_plates { total += plates_cost(@job.stocks[plate.stock], 0, 1) }

  total
}

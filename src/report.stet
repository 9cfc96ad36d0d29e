// Writes a plan out for the creator and the printer.
import unicode { Align, format_table }
import ./choice { Candidate, layouts_on, sheets_on }
import ./codes { Drawing, back_codes_of, card_code, tell_backs_apart }
import ./job { Price, Stock }
import ./outcome { Outcome }
import ./plan { Layout, Plan }
import ./quote { Cost, plates_cost, sheet_price }
import ./sheet { Turn, row_name }
import ./sorting

// Shows cents always, and smaller fractions only if there are any.
fn money(cost: Cost) -> Text {
  fraction = Int(cost % 10_000).zero_pad(4)
  "{cost / 10_000}.{fraction[..2]}{fraction[2..].trim_suffix("0").trim_suffix("0")}".with_commas()
}

fn indented(lines: Str) -> Text { lines.lines().map(line => "  {line}\n").join("") }

fn card_label(plan: Plan, card: Size) -> Text { "{card_code(card)} {plan.job.cards[card].name}" }

fn summary(outcome: Outcome) -> Text {
  plan = outcome.plan
  var rows: List<List<Text>> = [["Stock", "Layouts", "Sheets", "Needed", "Surplus", "Cost"]]
  var totals = [0; 4]
  cards_by_stock = plan.job.cards_by_stock()
  for index, layouts in plan.layouts.group_by(layout => layout.stock) {
    stock = plan.job.stocks[index]
    runs = layouts.map(layout => layout.run)
    needed = cards_by_stock[index].sum(card => plan.demand.needed[card])
    surplus = cards_by_stock[index].sum(card => plan.surplus(card))
    counts = [runs.size, runs.sum(), needed, surplus]
    for column, count in counts { totals[column] += count }
    rows.push(summary_row(stock.name, counts, outcome.chosen(index).cost(stock)))
  }

  rows.push(summary_row("Total", totals, plan.cost()))
  "SUMMARY\n" + indented(format_table(rows, [:left, :right, :right, :right, :right, :right]))
}

fn summary_row(name: Str, counts: [Int], cost: Cost) -> List<Text> {
  var row: List<Text> = [name]
  for count in counts { row.push(count.with_commas()) }
  row.push(money(cost))
  row
}

fn comparison_rows(outcome: Outcome, index: Size) -> List<List<Text>> {
  require index < outcome.candidates.size

  // A row that's marked has the numbers of the layouts that are printed.
  claim every row in result {
    if row[5] == "chosen" {
      row[0] == decimal_with_commas(layouts_on(outcome.plan.layouts, index))
        and row[1] == decimal_with_commas(sheets_on(outcome.plan.layouts, index))
    }
  }

  stock = outcome.plan.job.stocks[index]
  outcome.candidates[index].map(candidate => comparison_row(stock, candidate))
}

fn comparison_row(stock: Stock, candidate: Candidate) -> List<Text> {
  claim result.size == 6 and (result[5] == "chosen") == candidate.is_chosen

  [
    candidate.layout_count.with_commas(),
    candidate.sheets.with_commas(),
    money(plates_cost(stock, candidate.layout_count, candidate.back_plates)),
    money(candidate.printing),
    money(candidate.cost(stock)),
    if candidate.is_chosen { "chosen" } else { "" },
  ]
}

fn comparison(outcome: Outcome, index: Size) -> Text {
  stock = outcome.plan.job.stocks[index]
  var rows: List<List<Text>> = [["Layouts", "Sheets", "Plates", "Printing", "Cost"]]
  rows.append(comparison_rows(outcome, index))
  "BEST FOUND for {stock.name}\n" + indented(format_table(rows, List.filled(5, Align.right)))
}

fn bill_row(item: Str, count: Int, price: Price) -> List<Text> {
  [item, count.with_commas(), money(price.units), money(i128(count) * price.units)]
}

// `layouts` has the indexes of the stock's layouts.
fn bill(outcome: Outcome, index: Size, layouts: [Size]) -> Text {
  plan = outcome.plan
  chosen = outcome.chosen(index)
  stock = plan.job.stocks[index]
  var rows: List<List<Text>> = [["Item", "Count", "Price", "Cost"]]
  if stock.back_plate_price is some(price) {
    rows.push(bill_row("Front plates", layouts.size, stock.plate_price))
    rows.push(bill_row("Back plates", chosen.back_plates, price))
  } else {
    rows.push(bill_row("Plates", layouts.size, stock.plate_price))
  }

  for layout in layouts {
    run = plan.layouts[layout].run
    rows.push(bill_row("Layout {layout + 1} sheets", run, sheet_price(stock, run)))
  }

  rows.push(["Total", "", "", money(chosen.cost(stock))])
  "BILL for {stock.name}\n" + indented(format_table(rows, [:left, :right, :right, :right]))
}

table turning_instructions(turn: Turn) -> Str {
  :left_right => "Turn the sheet left to right, like a page. Print each back upright."
  :top_bottom => "Turn the sheet top to bottom. Print each back upside down."
}

fn grid(title: Str, side: [List<Text>]) -> Text {
  var header: List<Text> = [title]
  for column in 0..side[0].size { header.push("{column + 1}") }
  alignments = List.filled(header.size, Align.right)

  var rows: List<List<Text>> = [header]
  for index, positions in side {
    var row: List<Text> = [row_name(index)]
    row.extend(positions)
    rows.push(row)
  }

  indented(format_table(rows, alignments))
}

// `made` has the back plates of the layouts before this one.
fn plate_instructions(layout: Layout, edit made: Set<Size>) -> Text {
  plate = layout.back_plate else return ""
  verb = if made.has(plate) { "Reuse" } else { "Make" }
  made.add(plate)
  "\n  {verb} back plate {plate + 1}."
}

fn layout_section(
  plan: Plan,
  index: Size,
  back_codes: [Text],
  edit plates_made: Set<Size>,
) -> Text {
  proved require tell_backs_apart(back_codes, plan.job.cards)

  layout = plan.layouts[index]
  stock = plan.job.stocks[layout.stock]
  drawing = Drawing.of(plan, index, back_codes)

  var key: List<List<Text>> = [["Piles", "Card", "Back", "Deck"]]
  for card, piles in sorting.piles_by_card(plan.sides(index).0) {
    shown = plan.job.cards[card]
    deck = plan.job.decks[shown.deck]
    key.push([piles, card_label(plan, card), "{back_codes[card]} {shown.back}", deck.name])
  }

  """
    LAYOUT {index + 1}: print {layout.run.with_noun("sheet")} of {stock.name}
      Paper: {stock.paper}. Finish: {stock.finish}.
      {turning_instructions(stock.turn)}{plate_instructions(layout, edit plates_made)}

    {grid("Front", drawing.front)}
    {grid(" Back", drawing.back)}
      Cut the stack with its fronts up, into piles of {layout.run.with_commas()}, and label them:
    {indented(format_table(key, []))}
    """
}

// `cards` are the deck's, and `sources` says where each of the job's cards is.
fn deck_section(plan: Plan, deck: Size, cards: [Size], sources: [List<Text>]) -> Text {
  name = plan.job.decks[deck].name
  order = plan.demand.orders[deck]
  wanted = order.pledged + order.spare
  if wanted == 0 {
    return "DECK {name}: not printed, as it has no backers and no spares\n"
  }

  var rows: List<List<Text>> = [["Card", "Per deck", "Needed", "Printed", "Surplus", "Piles"]]
  var deck_size = 0
  for index in cards {
    card = plan.job.cards[index]
    deck_size += card.copies
    rows.push([
      card_label(plan, index),
      card.copies.with_commas(),
      plan.demand.needed[index].with_commas(),
      plan.printed[index].with_commas(),
      plan.surplus(index).with_commas(),
      sources[index].join("; "),
    ])
  }

  """
    DECK {name}: make {wanted.with_noun("deck")} of {deck_size.with_noun("card")}
      {order.pledged.with_commas()} pledged and {order.spare.with_commas()} spare.
      Gather each card's piles, set its surplus aside, and deal the rest into the decks:
    {indented(format_table(rows, [:left, :right, :right, :right, :right]))}
    """
}

pub fn write(outcome: Outcome) -> Text {
  plan = outcome.plan
  back_codes = back_codes_of(plan.job.cards)
  var parts: List<Text> = [summary(outcome)]
  for stock, candidates in outcome.candidates {
    if candidates.size > 1 { parts.push(comparison(outcome, stock)) }
  }

  indexes = List.filled_by(plan.layouts.size, index => Size(index))
  for stock, layouts in indexes.group_by(index => plan.layouts[index].stock) {
    if plan.job.stocks[stock].has_savings() { parts.push(bill(outcome, stock, layouts)) }
  }

  var plates_made = Set<Size>()
  for index in 0..plan.layouts.size {
    parts.push(layout_section(plan, index, back_codes, edit plates_made))
  }

  sources = sorting.sources(plan)
  for deck, cards in plan.job.cards_by_deck() {
    parts.push(deck_section(plan, deck, cards, sources))
  }

  parts.join("\n")
}

// Jobs for tests to generate, with what each should come to. It uses none of the program's code.
import random

type Few = Int where 1 <= it <= 4
type Extent = Int where 1 <= it <= 50
type Run = Int where 1 <= it <= 500
type Quantity = Int where 0 <= it <= 20_000
type StockIndex = Int where 0 <= it <= 1

// Prices are in ten-thousandths, and the spoilage allowance is in hundredths of a percent.
type PlatePrice = Int where 0 <= it <= 1000_0000
type SheetPrice = Int where 0 <= it <= 4_0000
type Spoilage = Int where 0 <= it <= 100_00

// A larger sheet takes too long to search in a test, and is left to test/large.sh.
pub data Sheet { columns: Extent, rows: Extent } where columns * rows <= 120

// A price break, which comes `gap` sheets after the one before and takes a share off its price.
pub data Discount { gap: Gap, percent: Percent }
type Gap = Int where 1 <= it <= 5000
type Percent = Int where 0 <= it <= 100

pub data Terms {
  sheet: Sheet,
  tumbles: Bool,
  plate_price: PlatePrice,
  sheet_price: SheetPrice,
  minimum: Run?,
  step: Run?,
  discounts: List<Discount> = [],
  back_share: Percent? = none,  // how much of the plate price is for a separate back plate
  fill_blanks: Bool? = none,    // what the file says, if it has that setting
}

pub fn Terms.is_filled(self) -> Bool { @fill_blanks else false }

pub fn Terms.back_price(self) -> Int { @plate_price * (@back_share else 0) / 100 }
pub fn Terms.layout_price(self) -> Int { @plate_price - @back_price() }

pub fn Terms.has_savings(self) -> Bool { not @discounts.is_empty() or @back_share is not none }

// The length and the price of each break.
pub fn Terms.breaks(self) -> List<(Int, Int)> {
  var length = 1, price = Int(@sheet_price), breaks = List<(Int, Int)>()
  for discount in @discounts {
    length += discount.gap
    price -= price * discount.percent / 100
    breaks.push((length, price))
  }

  breaks
}

pub fn Terms.price_at(self, run: Int) -> Int {
  @breaks().filter(((length, _)) => length <= run).max()?.1 else @sheet_price
}

// Two of these differ only in an accent, which makes them different backs.
pub table Art | title: Str {
  ember       | "ember"
  accented    | "émber"
  lair        | "Lair"
  frost       | "Frost"
}

// A card that has no stock or back of its own takes its deck's.
pub data Design { copies: Few, stock: StockIndex?, back: Art? }

pub data DeckList {
  stock: StockIndex,
  back: Art,
  is_spelled_out: Bool,  // The file gives the stock and back on each card, and not on the deck.
  spares: Quantity?,
  designs: Designs,
}

type Designs = List<Design> where it.size >= 1
type DeckLists = List<DeckList> where 1 <= it.size <= 4
type Share = Int where 0 <= it <= 6

// `copies` has how many of each deck a backer gets.
pub data Tier { backers: Quantity, copies: [Share; 4] }

pub data Game {
  spoilage: Spoilage,
  stocks: [Terms; 2],
  decks: DeckLists,
  tiers: List<Tier>,
  has_pledges_first: Bool,
}

fn one_to_four(number: Int) -> Few { 1 + (number - 1) % 4 }

fn Terms.scaled_down(self) -> Terms {
  Terms {
    ..self,
    sheet: Sheet { columns: one_to_four(@sheet.columns), rows: one_to_four(@sheet.rows) },
    plate_price: @plate_price % 101 * 1_0000,
    back_share: @back_share.map(share => share % 5 * 25),
    sheet_price: @sheet_price % 5 * 1_0000,
    minimum: one_to_four(@minimum else 1),
    step: one_to_four(@step else 1),
    discounts: @discounts.map(one => Discount {
      gap: 1 + one.gap % 100,
      percent: one.percent % 3 * 25,
    }),
  }
}

// Small sheets are quick to plan, so many can be tried, and small whole numbers make for ties.
pub fn Game.scaled_down(self) -> Game {
  Game {
    ..self,
    stocks: [@stocks[0].scaled_down(), @stocks[1].scaled_down()],
    decks: @decks.map(deck => DeckList { ..deck, spares: (deck.spares else 0) % 101 }),
    tiers: @tiers.map(tier => Tier { ..tier, backers: tier.backers % 101 }),
  }
}

// The same game with no breaks, and the two plate prices added.
pub fn Game.without_savings(self) -> Game {
  var game = copy self
  for edit terms in game.stocks {
    terms.discounts = []
    terms.back_share = none
  }

  game
}

// The same game, with each stock saying whether to fill its blanks.
pub fn Game.with_filling(self, answers: [Bool; 2]) -> Game {
  var game = copy self
  for stock, edit terms in game.stocks { terms.fill_blanks = answers[stock] }
  game
}

// The same game, with no word on filling.
pub fn Game.without_filling(self) -> Game {
  var game = copy self
  for edit terms in game.stocks { terms.fill_blanks = none }
  game
}

// Draws four decks that each fill a sheet, at ordinary prices. The plain plan is then hard to beat.
pub fn Game.of_full_sheets(seed: u64) -> Game {
  var rng = random.new(seed)
  terms = Terms {
    sheet: Sheet { columns: rng.between(9, 11), rows: rng.between(5, 8) },
    tumbles: rng.chance(0.5),
    plate_price: rng.between(40_0000, 400_0000),
    sheet_price: rng.between(5000, 3_0000),
    minimum: rng.between(1, 500),
    step: rng.between(1, 10),
  }

  decks = List.filled_by(4, _ => {
    var designs = List<Design>(), free = terms.sheet.columns * terms.sheet.rows
    while free > 0 {
      copies = min(rng.between(1, 4), free)
      designs.push(Design { copies, stock: none, back: none })
      free -= copies
    }

    spares = rng.between(500, 20_000)
    DeckList { stock: 0, back: :ember, is_spelled_out: false, spares, designs }
  })

  Game { spoilage: 0, stocks: [terms, terms], decks, tiers: [], has_pledges_first: false }
}

// Draws a small game whose back plates cost far more than its fronts. Its layouts then tend to
// share plates, and to have blanks both with and without a back behind them.
pub fn Game.of_shared_plates(seed: u64) -> Game {
  var rng = random.new(seed)
  terms = Terms {
    sheet: Sheet { columns: rng.between(2, 4), rows: rng.between(2, 3) },
    tumbles: rng.chance(0.5),
    plate_price: 400_0000,
    back_share: 99,
    sheet_price: 5000,
    minimum: rng.between(200, 500),
    step: 50,
  }

  decks = Art.all.map(back => {
    designs = List.filled_by(rng.between(1, 6), _ => {
      Design {
        copies: rng.between(1, 2),
        stock: if rng.chance(0.1) { 0 } else { none },
        back: none,
      }
    })

    DeckList { stock: 1, back, is_spelled_out: false, spares: 100 * rng.between(0, 8), designs }
  })

  Game { spoilage: 0, stocks: [terms, terms], decks, tiers: [], has_pledges_first: false }
}

fn decimal(units: Int, places: Int) -> Text {
  one = Int(10).pow(places)
  var digits = (units % one).zero_pad(places)
  while digits.ends_with("0") { _ = digits.pop() }
  "{units / one}.{digits}".trim_suffix(".")
}

fn Terms.section(self, index: Int) -> Text {
  plate_key = if @back_share is none { "plate price" } else { "front plate price" }
  var section = """
    [stock s{index}]
    paper = paper{index}
    finish = finish{index}
    columns = {@sheet.columns}
    rows = {@sheet.rows}
    turn = {if @tumbles { "top-bottom" } else { "left-right" }}
    {plate_key} = {decimal(@layout_price(), 4)}
    sheet price = {decimal(@sheet_price, 4)}\n
    """
  if @back_share is not none {
    section.add("back plate price = {decimal(@back_price(), 4)}\n")
  }

  for (length, price) in reverse @breaks() {
    section.add("sheet price from {length} = {decimal(price, 4)}\n")
  }

  if @minimum is some(run) { section.add("minimum run = {run}\n") }
  if @step is some(run) { section.add("run step = {run}\n") }
  if @fill_blanks is some(fills) {
    section.add("fill blanks = {if fills { "yes" } else { "no" }}\n")
  }

  section
}

// Each deck's cards are c0, c1 and so on, so the same name stands for several cards.
fn DeckList.section(self, index: Int) -> Text {
  var section = "[deck d{index}]\n"
  if not @is_spelled_out { section.add("stock = S{@stock}\nback = {@back.title}\n") }
  if @spares is some(count) { section.add("spares = {count}\n") }
  for number, card in @designs {
    section.add("{card.copies} x c{number}")
    if @is_spelled_out or card.stock is not none {
      section.add(" | stock = s{card.stock else @stock}")
    }

    if @is_spelled_out or card.back is not none {
      section.add(" | back = {(card.back else @back).title}")
    }

    section.add("\n")
  }

  section
}

fn Tier.section(self, index: Int, deck_count: Int) -> Text {
  var rewards = ""
  for deck, copies in @copies[..deck_count] {
    if copies > 0 { rewards.add("{copies} x d{deck}\n") }
  }

  if rewards.is_empty() { "" } else { "[pledge p{index}]\nbackers = {@backers}\n{rewards}" }
}

pub fn Game.file(self) -> Text {
  stocks = List.filled_by(2, index => @stocks[index].section(index)).join("")
  decks = List.filled_by(@decks.size, index => @decks[index].section(index)).join("")
  tiers = List.filled_by(@tiers.size, index => @tiers[index].section(index, @decks.size)).join("")
  sections = if @has_pledges_first { tiers + decks + stocks } else { stocks + decks + tiers }
  "spoilage = {decimal(@spoilage, 2)}%\n{sections}"
}

pub fn Game.pledged(self, deck: Int) -> Int { @tiers.sum(tier => tier.backers * tier.copies[deck]) }

pub fn Game.spare(self, deck: Int) -> Int {
  share = @pledged(deck) * @spoilage
  share / 100_00 + (if share % 100_00 > 0 { 1 } else { 0 }) + (@decks[deck].spares else 0)
}

// All that the job says about one card.
pub data Wanted { name: Text, deck: Int, stock: Int, back: Text, copies: Int, needed: Int }

// Lists the cards in the order of the file.
pub fn Game.cards(self) -> List<Wanted> {
  var cards = List<Wanted>()
  for deck, list in @decks {
    for number, card in list.designs {
      cards.push(Wanted {
        name: "c{number}",
        deck,
        stock: card.stock else list.stock,
        back: (card.back else list.back).title,
        copies: card.copies,
        needed: card.copies * (@pledged(deck) + @spare(deck)),
      })
    }
  }

  cards
}

// What a stock costs without the program: each copy gets its own position, in order of quantity.
pub fn Game.plain_cost(self, stock: Int) -> Int {
  var quantities = List<Int>()
  for card in @cards() {
    if card.stock == stock and card.needed > 0 {
      quantities.grow_by(card.copies, card.needed / card.copies)
    }
  }

  terms = @stocks[stock]
  var cost = 0
  for position, quantity in quantities.sorted().reversed() {
    if position % (terms.sheet.columns * terms.sheet.rows) != 0 { continue }
    run = max(quantity, terms.minimum else 1).round_up(terms.step else 1)
    cost += terms.plate_price + run * terms.price_at(run)
  }

  cost
}

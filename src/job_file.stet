// Reads a Job from the text of a job file. README.md describes the format.
import unicode
import ./job {
  Break, Breaks, Card, Count, Deck, Hundredths, Job, Money, Percent, Pledge, PositiveCount, Price,
  Reward, Stock, max_count,
}
import ./sections { Item, Mistake, Section, Setting, Settings }
import ./sheet { Extent, Grid, Turn, max_extent }
import ./slips
import ./spellings { Spellings }

// The settings of one section or item. `owner` is what a message calls it.
type Form { line: Int, owner: Text, settings: read Settings }

// This stands for the key of every price break, in a list of keys.
const break_key = "sheet price from N"

// Returns the length as it's written, or none if the setting isn't a price break.
fn break_length(setting: Setting) -> Str? { setting.key.strip_prefix("sheet price from ") }

// Refuses any other key, since a misspelled one would otherwise be ignored.
fn Form.new(line: Int, take owner: Text, settings: Settings, keys: [Str]) -> Form {
  for _, setting in settings {
    if not keys.has(if break_length(setting) is none { setting.key } else { break_key }) {
      fail Mistake {
        line: setting.line,
        message: "'{setting.key}' isn't a setting of {owner}, which takes: {keys.join(", ")}",
      }
    }
  }

  Form { line, owner, settings }
}

fn Form.of(section: Section, keys: [Str]) -> Form {
  Form(section.line, "the {section.kind} {section.name}", section.settings, keys)
}

fn Form.optional(self, key: Str) -> Setting? { @settings.get(key) }

fn Form.required(self, key: Str) -> Setting {
  @optional(key) else fail Mistake { line: @line, message: "{@owner} needs a setting for '{key}'" }
}

fn must_be(setting: Setting, expected: Str) -> Mistake {
  Mistake {
    line: setting.line,
    message: "{setting.key} must be {expected}, not '{setting.value()}'",
  }
}

fn whole_number(setting: Setting, low: Int, high: Int) -> Int {
  claim if succeeds { low <= result <= high }

  if setting.value().to_int() is some(number) and low <= number <= high { return number }
  fail must_be(setting, "a whole number from {low} to {high}")
}

fn count(setting: Setting) -> Count { whole_number(setting, 0, max_count) }
fn positive_count(setting: Setting) -> PositiveCount { whole_number(setting, 1, max_count) }
fn extent(setting: Setting) -> Extent { whole_number(setting, 1, max_extent) }

fn copies(item: Item) -> PositiveCount {
  positive_count(Setting { line: item.line, key: "the count", typed: item.count })
}

fn price(setting: Setting) -> Price {
  if Money.read(setting.value()) is some(amount) and Price.of(amount) is some(valid) {
    return valid
  }

  fail must_be(setting, "a price such as 0.425, with up to 4 places, from 0 to 1000000000")
}

// The sign is required, because 0.05 could mean either 5% or 0.05%.
fn percent(setting: Setting) -> Percent {
  if setting.value().strip_suffix("%") is some(number)
      and Hundredths.read(number.trim()) is some(amount)
      and Percent.of(amount) is some(valid) {
    return valid
  }

  fail must_be(setting, "a percentage such as 2.5%, with up to 2 places, from 0% to 100%")
}

fn turn(setting: Setting) -> Turn {
  Turn.all.first_where(way => way.word == setting.value().lower_ascii())
    else fail must_be(setting, "left-right or top-bottom")
}

fn is_yes(setting: Setting) -> Bool {
  match setting.value().lower_ascii() {
    "yes" => true
    "no" => false
    else => fail must_be(setting, "yes or no")
  }
}

// The names of one kind of thing, numbered in the order they were added.
type Names { kind: Text, indexes: Map<Text, Size> = Map() }

fn Names.add(edit self, line: Int, name: Str) {
  key = unicode.name_key(name)
  if @indexes.has(key) {
    fail Mistake { line, message: "the {@kind} {name} is listed twice" }
  }

  @indexes[key] = @indexes.size
}

fn Names.find(self, line: Int, name: Str) -> Size {
  @indexes.get(unicode.name_key(name))
    else fail Mistake { line, message: "there's no [{@kind} {name}]" }
}

fn read_breaks(settings: Settings, sheet_price: Price) -> Breaks {
  var breaks = List<Break>(), lines = Map<Int, Int>()
  for _, setting in settings {
    written = break_length(setting) else continue
    line = setting.line
    length = whole_number(
      Setting { line, key: "a break's length", typed: unicode.trim(written) },
      2,
      max_count,
    )
    if lines.has(length) {
      fail Mistake { line, message: "'sheet price from {length}' is set twice" }
    }

    lines[length] = line
    breaks.push(Break { length, price: price(setting) })
  }

  breaks.sort_by(one => one.length)
  for at, one in breaks {
    if one.price > (if at == 0 { sheet_price } else { breaks[at - 1].price }) {
      fail Mistake {
        line: lines[one.length],
        message: "a sheet can't cost more in a run of {one.length} than in a run of {one.length - 1}",
      }
    }
  }

  breaks
}

// Returns what each layout pays, and the price of a back plate if that's separate.
fn read_plate_prices(form: Form) -> (Price, Price?) {
  if form.optional("front plate price") is none and form.optional("back plate price") is none {
    return (price(form.required("plate price")), none)
  }

  if form.optional("plate price") is some(both) {
    fail Mistake {
      line: both.line,
      message: "'plate price' is for both sides, so it can't go with a front or back plate price",
    }
  }

  (front, back) = (form.required("front plate price"), form.required("back plate price"))
  (price(front), price(back))
}

fn read_stock(section: Section) -> Stock {
  if section.items.first() is some(item) {
    fail Mistake { line: item.line, message: "this belongs under a [deck] or a [pledge] heading" }
  }

  form = Form.of(section, [
    "paper",
    "finish",
    "columns",
    "rows",
    "turn",
    "plate price",
    "front plate price",
    "back plate price",
    "sheet price",
    break_key,
    "minimum run",
    "run step",
    "fill blanks",
  ])
  (paper, finish) = (form.required("paper").value(), form.required("finish").value())
  grid = Grid { columns: extent(form.required("columns")), rows: extent(form.required("rows")) }
  way_to_turn = turn(form.required("turn"))
  (plate_price, back_plate_price) = read_plate_prices(form)
  sheet_price = price(form.required("sheet price"))
  Stock {
    name: section.name,
    paper,
    finish,
    grid,
    turn: way_to_turn,
    plate_price,
    back_plate_price,
    sheet_price,
    breaks: read_breaks(section.settings, sheet_price),
    minimum_run: if form.optional("minimum run") is some(given) {
      positive_count(given)
    } else {
      1
    },
    run_step: if form.optional("run step") is some(given) { positive_count(given) } else { 1 },
    fills_blanks: form.optional("fill blanks") is some(given) and is_yes(given),
  }
}

fn listed_items(section: Section) -> [Item] {
  if section.items.is_empty() {
    fail Mistake { line: section.line, message: "the {section.kind} {section.name} lists nothing" }
  }

  section.items
}

spec fn names_no_unknown_stock(settings: Settings, stocks: Names) -> Bool {
  if settings.get("stock") is some(stock) { stocks.indexes.has(unicode.name_key(stock.value())) }
}

fn check_back(form: Form, edit spellings: Spellings) {
  back = form.optional("back") else return
  slips.check_name(back.line, back.value())
  spellings.add(back)
}

// `deck` is the index that this deck will have. A card's own back or stock overrides the deck's.
fn read_deck(
  section: Section,
  deck: Size,
  stocks: Names,
  edit spellings: Spellings,
) -> (Deck, List<Card>) {
  claim if succeeds {
    names_no_unknown_stock(section.settings, stocks)
      and every item in section.items { names_no_unknown_stock(item.settings, stocks) }
  }

  deck_form = Form.of(section, ["stock", "back", "spares"])

  // The deck's settings have to be right even if every card overrides them.
  if deck_form.optional("stock") is some(stock) { _ = stocks.find(stock.line, stock.value()) }
  check_back(deck_form, edit spellings)

  var cards = List<Card>(), names = Names { kind: "card" }
  for item in listed_items(section) {
    slips.check_name(item.line, item.name)
    names.add(item.line, item.name)
    form = Form(item.line, "the card {item.name}", item.settings, ["stock", "back"])
    check_back(form, edit spellings)
    back = form.optional("back") else deck_form.required("back")
    stock = form.optional("stock") else deck_form.required("stock")
    cards.push(Card {
      name: item.name,
      back: back.value(),
      deck,
      copies: copies(item),
      stock: stocks.find(stock.line, stock.value()),
    })
  }

  spares = if deck_form.optional("spares") is some(given) { count(given) } else { 0 }
  (Deck { name: section.name, spares }, cards)
}

fn read_pledge(section: Section, decks: Names) -> Pledge {
  backers = count(Form.of(section, ["backers"]).required("backers"))
  var rewards = List<Reward>(), names = Names { kind: "deck" }
  for item in listed_items(section) {
    names.add(item.line, item.name)
    if not item.settings.is_empty() {
      fail Mistake { line: item.line, message: "a deck in a pledge takes no settings" }
    }

    rewards.push(Reward { deck: decks.find(item.line, item.name), copies: copies(item) })
  }

  Pledge { backers, rewards }
}

fn names_of(kind: Str, all: [Section]) -> Names {
  var names = Names { kind }
  for section in all {
    if section.kind == kind { names.add(section.line, section.name) }
  }

  names
}

pub fn parse(file: Str) -> Job {
  outline = sections.parse(file)
  spoilage = percent(Form(1, "the top of the file", outline.top, ["spoilage"]).required("spoilage"))

  // The names are collected first, so that sections can come in any order.
  stock_names = names_of("stock", outline.sections)
  deck_names = names_of("deck", outline.sections)
  _ = names_of("pledge", outline.sections)

  var stocks = List<Stock>(), decks = List<Deck>(), cards = List<Card>(), pledges = List<Pledge>()
  var spellings = Spellings()
  for section in outline.sections {
    match section.kind {
      "stock" => stocks.push(read_stock(section))
      "deck" => {
        (deck, its_cards) = read_deck(section, decks.size, stock_names, edit spellings)
        decks.push(deck)
        cards.append(its_cards)
      }
      "pledge" => pledges.push(read_pledge(section, deck_names))
      else => fail Mistake {
        line: section.line,
        message: "a heading begins with stock, deck or pledge, not '{section.kind}'",
      }
    }
  }

  Job { spoilage, stocks, decks, cards, pledges }
}

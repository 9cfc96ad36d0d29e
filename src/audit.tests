// Follows the printed plan as a printer and a packer would, and checks what comes out against the
// job. It uses nothing of the program's but its output.
import ./games { Game, Terms, Wanted }

// Reads the number in a word such as "#12" or "1,200".
fn number(word: Str) -> Int {
  word.bytes.filter(byte => byte.is_digit()).parse_digits(10) else panic("no number in {word}")
}

// Reads an amount such as "1,200.50", in ten-thousandths.
fn amount(word: Str) -> Int {
  (whole, some(fraction)) = word.cut('.') else panic("no cents in {word}")
  number(whole + fraction.pad_end(4, '0'))
}

fn words_of(paragraph: Str) -> List<List<Text>> {
  paragraph.lines().map(line => line.words().map(word => Text(word)))
}

// Spells out ranges such as "A1-A3," as single piles.
fn piles_in(words: [Text]) -> List<Text> {
  var piles = List<Text>()
  for word in words {
    (first, last) = word.cut('-')
    row = first.trim_chars(ascii_set("0123456789,;"))
    for column in number(first)..=number(last else first) { piles.push("{row}{column}") }
  }

  piles
}

// A stack of one card, once it's cut.
data Pile { card: Int, size: Int }

// What has come of one stock so far.
data Tally {
  layouts: Int = 0,
  sheets: Int = 0,
  needed: Int = 0,
  surplus: Int = 0,
  cost: Int = 0,
  printing: Int = 0,
  back_plates: Int = 0,
  runs: Map<Int, Int> = Map(),  // by the number of the layout
}

// A back plate, and the front of each layout that has used it. Each list is in the reading order of
// the front, and has the number in each code, or 0 for a blank.
data Plate { stock: Int, backs: List<Int>, fronts: List<List<Int>> = [] }

// What a layout has in front of one back.
fn Plate.before(self, front: [Int], back: Int) -> List<Int> {
  List.filled_by(front.size, at => at).filter(at => @backs[at] == back).map(at => front[at])
}

fn Plate.holds(self, back: Int) -> Int { @backs.count(other => other == back) }

// Whether the codes are in order, with the blanks last.
fn is_in_order(codes: [Int]) -> Bool { codes.map(code => (code == 0, code)).is_sorted() }

// A layout as it's drawn, with lists like a Plate's. `plate` is the number of any back plate.
data Drawn { stock: Int, run: Int, plate: Int?, front: List<Int>, backs: List<Int> }

type Audit {
  game: Game,
  cards: List<Wanted>,
  tallies: List<Tally>,
  piles: Map<Text, Pile> = Map(),       // those that are cut and not yet gathered
  back_names: Map<Text, Text> = Map(),  // the back that each code has stood for
  plates: List<Plate> = [],
  layouts: List<Drawn> = [],
  gathered: List<Int> = [],
  decks: List<Int> = [],
}

// Whether a code and a back have gone with each other, and with no other, on every layout so far.
fn Audit.pair_up(edit self, code: Str, back: Str) -> Bool {
  _ = @back_names.get_or_insert(code, back)
  @back_names.all((other_code, other_back) => (other_code == code) == (other_back == back))
}

// `instruction` is like "Reuse back plate 1."
fn Audit.mount_plate(edit self, layout: Drawn, instruction: Str) {
  (stock, wanted) = (layout.stock, number(instruction))
  is_new = wanted == @plates.size + 1
  expect instruction == "  {if is_new { "Make" } else { "Reuse" }} back plate {wanted}."
  if is_new {
    @plates.push(Plate { stock, backs: layout.backs })
    @tallies[stock].back_plates += 1
    @tallies[stock].cost += @game.stocks[stock].back_price()
  }

  edit plate = @plates[wanted - 1]
  expect plate.stock == stock and plate.backs == layout.backs
  plate.fronts.push(layout.front)
}

fn Audit.check_plates(self) {
  codes = @back_names.map((code, _) => number(code))
  for at, plate in @plates {
    is_filled = @game.stocks[plate.stock].is_filled()
    expect is_filled or is_in_order(if plate.fronts is [only] { only } else { plate.backs })
    for back in codes {
      uses = plate.fronts.map(front => plate.before(front, back))
      expect is_filled or uses.all(cards => is_in_order(cards))
      expect uses.any(cards => not cards.has(0))
    }

    for other in @plates[..at] {
      together = codes.sum(back => max(plate.holds(back), other.holds(back)))
      expect other.stock != plate.stock or together > plate.backs.size
    }
  }
}

// The printer takes the run, and no longer one would cost less.
fn check_run(terms: Terms, run: Int) {
  expect run >= (terms.minimum else 1) and run % (terms.step else 1) == 0
  for (length, _) in terms.breaks() {
    longer = max(length, run).round_up(terms.step else 1)
    expect longer * terms.price_at(longer) >= run * terms.price_at(run)
  }
}

// Checks what a layout's first paragraph tells the printer.
fn check_notes(stock: Int, terms: Terms, notes: Str) {
  expect notes.contains("Paper: paper{stock}. Finish: finish{stock}.")
  expect notes.contains(if terms.tumbles { "top to bottom" } else { "left to right" })
  expect notes.contains("upside down") == terms.tumbles
  expect notes.contains("upright") != terms.tumbles
  expect notes.lines().size == if terms.back_share is none { 3 } else { 4 }
}

// One position of a sheet, such as "B3", and the code that's printed on each side of it.
data Piece { place: Text, front: Text, back: Text }

fn code_number(code: Str) -> Int {
  if code == "-" { 0 } else { number(code) }
}

// The first row and the first column are headings.
fn read_grid(terms: Terms, title: Str, paragraph: Str) -> List<List<Text>> {
  grid = words_of(paragraph)
  expect grid[0][0] == title and grid.size == terms.sheet.rows + 1
  expect grid.all(row => row.size == terms.sheet.columns + 1)
  grid
}

// Turns the sheet as its printer would, and lists its pieces in the reading order of the front.
fn read_sheet(terms: Terms, front_paragraph: Str, back_paragraph: Str) -> List<Piece> {
  front = read_grid(terms, "Front", front_paragraph)
  back = read_grid(terms, "Back", back_paragraph)
  (columns, rows) = (terms.sheet.columns, terms.sheet.rows)
  var pieces = List<Piece>()
  for row in 1..=rows {
    for column in 1..=columns {
      behind = if terms.tumbles {
        back[rows + 1 - row][column]
      } else {
        back[row][columns + 1 - column]
      }

      place = front[row][0] + front[0][column]
      pieces.push(Piece { place, front: front[row][column], back: behind })
    }
  }

  pieces
}

// Returns the label for each place. The key begins "Cut the stack with its fronts up, into piles of
// 83,", and its lines end with a label like "#1 c0 b1 Lair d0".
fn read_key(run: Int, paragraph: Str) -> Map<Text, List<Text>> {
  key = words_of(paragraph)
  expect number(key[0][10]) == run and paragraph.contains("fronts up")
  var labels = Map<Text, List<Text>>()
  for line in key[2..] {
    for place in piles_in(line[..line.size - 5]) {
      expect not labels.has(place)
      labels[place] = copy line.last_items(5)
    }
  }

  labels
}

fn check_blanks(terms: Terms, pieces: [Piece]) {
  for piece in pieces {
    is_blank = piece.front == "-"
    if terms.is_filled() { expect not is_blank }

    // A back may be behind a blank only if another layout needs it, which check_plates sees to.
    if terms.back_share is none or not is_blank { expect is_blank == (piece.back == "-") }
  }
}

// Cuts the latest layout into piles. Each has to have its card's label, with no label left over.
fn Audit.cut(edit self, layout: Drawn, pieces: [Piece], take labels: Map<Text, List<Text>>) {
  for piece in pieces {
    if piece.front == "-" { continue }

    label = labels.swap_remove(piece.place) else panic("a pile has no label")
    index = number(piece.front) - 1
    card = @cards[index]
    expect label == [piece.front, card.name, piece.back, card.back, "d{card.deck}"]
    expect card.stock == layout.stock
    expect @pair_up(piece.back, card.back)
    @piles["{@layouts.size} {piece.place}"] = Pile { card: index, size: layout.run }
  }

  expect labels.is_empty()
}

fn Tally.add_layout(edit self, terms: Terms, layout_number: Int, run: Int) {
  printing = run * terms.price_at(run)
  @layouts += 1
  @sheets += run
  @runs[layout_number] = run
  @printing += printing
  @cost += terms.layout_price() + printing
}

// Prints and cuts one layout. Its notes begin like "LAYOUT 1: print 83 sheets of s0".
fn Audit.print_layout(edit self, paragraphs: [Str]) {
  [notes, front, back, key] = paragraphs else panic("a layout has four paragraphs")
  heading = words_of(notes)[0]
  (layout_number, run, stock) = (number(heading[1]), number(heading[3]), number(heading[6]))
  terms = @game.stocks[stock]
  pieces = read_sheet(terms, front, back)
  check_run(terms, run)
  check_notes(stock, terms, notes)
  check_blanks(terms, pieces)

  plate_note = notes.lines().get(3)
  layout = Drawn {
    stock,
    run,
    plate: plate_note.map(instruction => number(instruction)),
    front: pieces.map(piece => code_number(piece.front)),
    backs: pieces.map(piece => code_number(piece.back)),
  }

  if plate_note is some(instruction) {
    @mount_plate(layout, instruction)
  } else {
    expect terms.is_filled() or is_in_order(layout.front)
  }

  @layouts.push(layout)
  expect layout_number == @layouts.size
  @cut(layout, pieces, read_key(run, key))
  @tallies[stock].add_layout(terms, layout_number, run)
}

// Gathers a card's piles, from a line like "#1 c0 3 330 332 2 layout 1: A1; layout 2: B1".
fn Audit.gather(edit self, deck: Int, line: [Text]) {
  index = number(line[0]) - 1
  card = @cards[index]
  expect line[1] == card.name and card.deck == deck

  var sizes = List<Int>()
  for source in line[7..].split_where(word => word == "layout") {
    for place in piles_in(source[1..]) {
      pile = @piles.swap_remove("{number(source[0])} {place}") else panic("there's no such pile")
      expect pile.card == index
      sizes.push(pile.size)
    }
  }

  surplus = sizes.sum() - card.needed
  expect surplus >= 0
  expect line[2..6].map(word => number(word)) == [card.copies, card.needed, sizes.sum(), surplus]

  // A pile that could all be set aside should have been left blank.
  expect @game.stocks[card.stock].is_filled() or sizes.all(size => size > surplus)

  @gathered.push(index)
  @tallies[card.stock].needed += card.needed
  @tallies[card.stock].surplus += surplus
}

// Its first lines are like "DECK d0: make 110 decks of 4 cards" and "100 pledged and 10 spare."
fn Audit.make_deck(edit self, paragraph: Str) {
  lines = words_of(paragraph)
  deck = number(lines[0][1])
  (pledged, spare) = (@game.pledged(deck), @game.spare(deck))
  @decks.push(deck)
  expect paragraph.contains("not printed") == (pledged + spare == 0)
  if pledged + spare == 0 {
    expect lines.size == 1
    return
  }

  expect number(lines[0][3]) == pledged + spare
  expect number(lines[0][6]) == @game.decks[deck].designs.sum(card => card.copies)
  expect lines[1] == [pledged.with_commas(), "pledged", "and", spare.with_commas(), "spare."]
  for line in lines[4..] { @gather(deck, line) }
}

// Its rows are like "1 83 100.00 41.50 141.50 chosen".
fn Audit.check_choice(self, paragraph: Str) {
  lines = words_of(paragraph)
  stock = number(lines[0][3])
  (terms, tally, rows) = (@game.stocks[stock], @tallies[stock], lines[2..])
  [chosen] = rows.filter(row => row.has("chosen")) else panic("exactly one is chosen")
  expect number(chosen[0]) == tally.layouts and number(chosen[1]) == tally.sheets
  expect amount(chosen[3]) == tally.printing and amount(chosen[4]) == tally.cost
  for at, row in rows {
    (layouts, sheets) = (number(row[0]), number(row[1]))
    (plates, printing) = (amount(row[2]), amount(row[3]))
    for_backs = List.filled_by(layouts, more => (1 + more) * terms.back_price())
    expect for_backs.has(plates - layouts * terms.layout_price())
    expect sheets * terms.price_at(sheets) <= printing <= sheets * terms.sheet_price
    expect amount(row[4]) == plates + printing
    expect (plates + printing, layouts) >= (tally.cost, tally.layouts)
    expect rows[..at].all(above => number(above[0]) < layouts)
    if terms.has_savings() {
      expect rows[..at].all(above => amount(above[3]) > printing)
        or rows[..at].all(above => amount(above[4]) > plates + printing)
    } else {
      expect rows[..at].all(above => number(above[1]) > sheets)
    }
  }
}

// Its rows are like "Layout 1 sheets 1,200 0.375 450.00".
fn Audit.check_bill(self, stock: Int, paragraph: Str) {
  (terms, tally, lines) = (@game.stocks[stock], @tallies[stock], words_of(paragraph))
  var items: List<(Text, Int, Int)> = if terms.back_share is none {
    [("Plates", tally.layouts, terms.plate_price)]
  } else {
    [
      ("Front plates", tally.layouts, terms.layout_price()),
      ("Back plates", tally.back_plates, terms.back_price()),
    ]
  }

  for layout, run in tally.runs {
    items.push(("Layout {layout} sheets", run, terms.price_at(run)))
  }

  expect lines[0] == ["BILL", "for", "s{stock}"] and lines.size == items.size + 3
  for at, (name, count, price) in items {
    line = lines[at + 2]
    expect line[..line.size - 3].join(" ") == name
    [shown_count, shown_price, cost] = line.last_items(3) else panic("a column is missing")
    expect (number(shown_count), amount(shown_price), amount(cost)) == (count, price, count * price)
  }

  expect lines[lines.size - 1] is ["Total", total] and amount(total) == tally.cost
}

// The bills come together, between the comparisons and the layouts.
fn Audit.check_bills(self, paragraphs: [Str]) {
  var at = 1 + paragraphs.count(paragraph => paragraph.starts_with("BEST FOUND"))
  for stock, tally in @tallies {
    if tally.layouts == 0 or not @game.stocks[stock].has_savings() { continue }
    @check_bill(stock, paragraphs[at])
    at += 1
  }

  expect not paragraphs[at..].any(paragraph => paragraph.starts_with("BILL"))
}

fn check_summary_row(row: [Text], name: Str, tallies: [Tally]) {
  expect row[0] == name
  expect number(row[1]) == tallies.sum(tally => tally.layouts)
  expect number(row[2]) == tallies.sum(tally => tally.sheets)
  expect number(row[3]) == tallies.sum(tally => tally.needed)
  expect number(row[4]) == tallies.sum(tally => tally.surplus)
  expect amount(row[5]) == tallies.sum(tally => tally.cost)
}

fn Audit.check_summary(self, paragraph: Str) {
  var rows = copy words_of(paragraph)[2..]
  for stock, tally in @tallies {
    if tally.layouts > 0 { check_summary_row(rows.remove(0), "s{stock}", [tally]) }
  }

  [total] = rows else panic("only the total is left")
  check_summary_row(total, "Total", @tallies)
}

fn follow(game: Game, output: Str) -> Audit {
  var state = Audit { game, cards: game.cards(), tallies: game.stocks.map(_ => Tally {}) }
  paragraphs = output.split_text("\n\n").list()
  for at, paragraph in paragraphs {
    if paragraph.starts_with("LAYOUT") { state.print_layout(paragraphs[at..at + 4]) }
    if paragraph.starts_with("DECK") { state.make_deck(paragraph) }
  }

  wanted =
    List.filled_by(state.cards.size, card => card).filter(card => state.cards[card].needed > 0)
  expect state.piles.is_empty() and state.gathered.sorted() == wanted
  expect state.decks == List.filled_by(game.decks.size, deck => deck)

  for stock, tally in state.tallies { expect tally.cost <= game.plain_cost(stock) }

  state.check_summary(paragraphs[0])
  state.check_bills(paragraphs)
  state.check_plates()
  for paragraph in paragraphs {
    if paragraph.starts_with("BEST FOUND") { state.check_choice(paragraph) }
  }

  state
}

pub fn audit(game: Game, output: Str) { _ = follow(game, output) }

// Fills the blanks as these stocks ask, in the slow and obvious way, by trying every card in each.
fn Audit.filled_layouts(self, stocks: [Terms]) -> List<Drawn> {
  var layouts = copy @layouts, back_codes = Map<Text, Int>()
  for code, back in @back_names { back_codes[back] = number(code) }

  var surplus = List.filled_by(@cards.size, card => {
    @layouts.sum(one => one.run * one.front.count(code => code == card + 1)) - @cards[card].needed
  })

  for index, layout in @layouts {
    for at, code in layout.front {
      if code != 0 or not stocks[layout.stock].is_filled() { continue }
      behind = layouts[index].backs[at]
      could_go = List.filled_by(@cards.size, card => card).filter(card => {
        @cards[card].stock == layout.stock
          and @cards[card].needed > 0
          and (behind == 0 or behind == back_codes[@cards[card].back])
      })

      chosen = could_go.min_by(card => (surplus[card], card)) else panic("no card could go there")
      surplus[chosen] += layout.run
      layouts[index].front[at] = chosen + 1
      for other, edit drawn in layouts {
        if other == index or (layout.plate is not none and drawn.plate == layout.plate) {
          drawn.backs[at] = back_codes[@cards[chosen].back]
        }
      }
    }
  }

  layouts
}

fn comparisons_and_bills(output: Str) -> List<Str> {
  output.split_text("\n\n").filter(one => one.starts_with("BEST FOUND") or one.starts_with("BILL"))
}

// `after` is the game's plan, and `before` is the one that it gets with no word on filling.
pub fn audit_filling(game: Game, before: Str, after: Str) {
  expect follow(game, after).layouts
    == follow(game.without_filling(), before).filled_layouts(game.stocks)
  expect comparisons_and_bills(after) == comparisons_and_bills(before)
  if not game.stocks.any(terms => terms.is_filled()) { expect after == before }
}

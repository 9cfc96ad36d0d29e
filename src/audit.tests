// Follows the printed plan as a printer and a packer would, and checks what comes out against the
// job. It uses nothing of the program's but its output.

type Few = Int where 1 <= it <= 4
type Amount = Int where 0 <= it <= 100
type Choice = Int where 0 <= it <= 1

// Prices are in whole units of money.
data Terms {
  columns: Few,
  rows: Few,
  tumbles: Bool,
  plates: Amount,
  sheet: Few,
  minimum: Few,
  step: Few,
}

data Design { deck: Choice, copies: Few, stock: Choice, back: Few }
data Tier { backers: Amount, deck: Choice, copies: Few }

// Each deck gets one of `first_designs`, so that neither is empty.
pub data Game {
  spoilage: Amount,
  stocks: [Terms; 2],
  spares: [Amount; 2],
  first_designs: [Design; 2],
  more_designs: List<Design>,
  tiers: List<Tier>,
}

fn Game.designs(self) -> List<Design> {
  List.filled_by(2, deck => Design { ..@first_designs[deck], deck }) + @more_designs
}

pub fn Game.file(self) -> Text {
  var file = "spoilage = {@spoilage}%\n"
  for index, terms in @stocks {
    file.add("""
      [stock s{index}]
      paper = paper{index}
      finish = finish{index}
      columns = {terms.columns}
      rows = {terms.rows}
      turn = {if terms.tumbles { "top-bottom" } else { "left-right" }}
      plate price = {terms.plates}
      sheet price = {terms.sheet}
      minimum run = {terms.minimum}
      run step = {terms.step}\n
      """)
  }

  for deck, spares in @spares {
    file.add("[deck d{deck}]\nspares = {spares}\n")
    for index, card in @designs() {
      if card.deck != deck { continue }
      file.add("{card.copies} x c{index} | stock = s{card.stock} | back = art{card.back}\n")
    }
  }

  for index, tier in @tiers {
    file.add("[pledge p{index}]\nbackers = {tier.backers}\n{tier.copies} x d{tier.deck}\n")
  }

  file
}

fn Game.needed(self, card: Design) -> Int {
  pledged = @tiers.filter(tier => tier.deck == card.deck).sum(tier => tier.backers * tier.copies)
  var decks = pledged
  while 100 * (decks - pledged) < pledged * @spoilage { decks += 1 }
  (decks + @spares[card.deck]) * card.copies
}

// Reads the number in a word such as "c12", "1,200" or "35.00".
fn number(word: Str) -> Int {
  word.trim_suffix(".00").bytes.filter(byte => byte.is_digit()).parse_digits(10)
    else panic("no number in {word}")
}

fn words_of(paragraph: Str) -> List<List<Text>> {
  paragraph.lines().map(line => line.words().map(word => Text(word)))
}

// Spells out ranges such as "A1-A3," as single piles.
fn piles_in(words: [Text]) -> List<Text> {
  var piles = List<Text>()
  for word in words {
    (first, last) = word.cut('-')
    for column in number(first)..=number(last else first) { piles.push("{first[..1]}{column}") }
  }

  piles
}

// A stack of one card, once it's cut.
data Pile { card: Int, size: Int }

// Prints and cuts one layout, from its four paragraphs. Returns what it costs.
fn Game.print_layout(self, paragraphs: [Str], edit piles: Map<Text, Pile>) -> Int {
  heading = words_of(paragraphs[0])[0]
  (layout, run, stock) = (number(heading[1]), number(heading[3]), number(heading[6]))
  terms = @stocks[stock]
  expect run >= terms.minimum and run % terms.step == 0
  expect paragraphs[0].contains("Paper: paper{stock}. Finish: finish{stock}.")
  expect paragraphs[0].contains(if terms.tumbles { "top to bottom" } else { "left to right" })

  (front, back) = (words_of(paragraphs[1]), words_of(paragraphs[2]))
  expect (front + back).all(row => row.size == terms.columns + 1)
  expect front.size == terms.rows + 1 and back.size == terms.rows + 1

  // The key's lines end like "#1 c0 b1 art3 d0".
  var labels = Map<Text, List<Text>>()
  for line in words_of(paragraphs[3])[2..] {
    for pile in piles_in(line[..line.size - 5]) { labels[pile] = copy line.last_items(5) }
  }

  for row in 1..=terms.rows {
    for column in 1..=terms.columns {
      behind = if terms.tumbles {
        back[terms.rows + 1 - row][column]
      } else {
        back[row][terms.columns + 1 - column]
      }

      place = "{front[row][0]}{column}"
      if front[row][column] == "-" {
        expect behind == "-" and not labels.has(place)
        continue
      }

      label = labels[place]
      card = @designs()[number(label[1])]
      expect label[0] == front[row][column] and label[2] == behind
      expect label[3] == "art{card.back}" and label[4] == "d{card.deck}" and card.stock == stock
      piles["{layout} {place}"] = Pile { card: number(label[1]), size: run }
    }
  }

  terms.plates + run * terms.sheet
}

// Gathers a card's piles, from a line like "#1 c0 3 330 332 2 layout 1: A1; layout 2: B1".
// Returns the surplus.
fn Game.gather(self, line: [Text], edit piles: Map<Text, Pile>) -> Int {
  var gathered = 0
  for source in line[7..].split_where(word => word == "layout") {
    for place in piles_in(source[1..]) {
      pile = piles.swap_remove("{number(source[0])} {place}") else panic("there's no such pile")
      expect pile.card == number(line[1])
      gathered += pile.size
    }
  }

  card = @designs()[number(line[1])]
  needed = @needed(card)
  expect gathered >= needed
  expect line[2..6].map(word => number(word)) == [card.copies, needed, gathered, gathered - needed]
  gathered - needed
}

pub fn Game.audit(self, output: Str) {
  paragraphs = output.split_text("\n\n").list()
  summary = words_of(paragraphs[0])
  var piles = Map<Text, Pile>(), gathered = List<Int>(), cost = 0, surplus = 0
  for at, paragraph in paragraphs {
    lines = words_of(paragraph)
    if paragraph.starts_with("LAYOUT") { cost += @print_layout(paragraphs[at..at + 4], edit piles) }
    if paragraph.starts_with("DECK") and lines.size > 1 {
      for line in lines[4..] {
        surplus += @gather(line, edit piles)
        gathered.push(number(line[1]))
        expect number(lines[0][3]) * number(line[2]) == number(line[3])
      }
    }

    if paragraph.starts_with("BEST FOUND") {
      [chosen] = lines.filter(line => line.has("chosen")) else panic("exactly one is chosen")
      expect lines[2..].all(line => number(line[4]) >= number(chosen[4]))
      expect summary.any(line => line[0] == lines[0][3] and line[5] == chosen[4])
    }
  }

  designs = @designs()
  wanted = List.filled_by(designs.size, card => card).filter(card => @needed(designs[card]) > 0)
  expect piles.is_empty() and gathered.sorted() == wanted
  totals = summary[summary.size - 1][3..].map(word => number(word))
  expect totals == [designs.sum(card => @needed(card)), surplus, cost]
}

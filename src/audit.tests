// Follows the printed plan as a printer and a packer would, and checks what comes out against the
// job. It uses nothing of the program's but its output.
import ./games { Game, Wanted }

// Reads the number in a word such as "#12" or "1,200".
fn number(word: Str) -> Int {
  word.bytes.filter(byte => byte.is_digit()).parse_digits(10) else panic("no number in {word}")
}

// Reads an amount such as "1,200.50", in ten-thousandths.
fn amount(word: Str) -> Int {
  (whole, some(fraction)) = word.cut('.') else panic("no cents in {word}")
  number(whole + fraction.pad_end(4, '0'))
}

fn words_of(paragraph: Str) -> List<List<Text>> {
  paragraph.lines().map(line => line.words().map(word => Text(word)))
}

// Spells out ranges such as "A1-A3," as single piles.
fn piles_in(words: [Text]) -> List<Text> {
  var piles = List<Text>()
  for word in words {
    (first, last) = word.cut('-')
    row = first.trim_chars(ascii_set("0123456789,;"))
    for column in number(first)..=number(last else first) { piles.push("{row}{column}") }
  }

  piles
}

// A stack of one card, once it's cut.
data Pile { card: Int, size: Int }

type Audit { game: Game, cards: List<Wanted> }

// Prints and cuts one layout, from its four paragraphs. Returns what it costs.
fn Audit.print_layout(self, paragraphs: [Str], edit piles: Map<Text, Pile>) -> Int {
  heading = words_of(paragraphs[0])[0]
  (layout, run, stock) = (number(heading[1]), number(heading[3]), number(heading[6]))
  terms = @game.stocks[stock]
  expect run >= (terms.minimum else 1) and run % (terms.step else 1) == 0
  expect paragraphs[0].contains("Paper: paper{stock}. Finish: finish{stock}.")
  expect paragraphs[0].contains(if terms.tumbles { "top to bottom" } else { "left to right" })

  (front, back) = (words_of(paragraphs[1]), words_of(paragraphs[2]))
  expect (front + back).all(row => row.size == terms.sheet.columns + 1)
  expect front.size == terms.sheet.rows + 1 and back.size == terms.sheet.rows + 1

  // The key's lines end like "#1 c0 b1 art3 d0".
  var labels = Map<Text, List<Text>>()
  for line in words_of(paragraphs[3])[2..] {
    for pile in piles_in(line[..line.size - 5]) { labels[pile] = copy line.last_items(5) }
  }

  for row in 1..=terms.sheet.rows {
    for column in 1..=terms.sheet.columns {
      behind = if terms.tumbles {
        back[terms.sheet.rows + 1 - row][column]
      } else {
        back[row][terms.sheet.columns + 1 - column]
      }

      place = "{front[row][0]}{column}"
      if front[row][column] == "-" {
        expect behind == "-" and not labels.has(place)
        continue
      }

      label = labels[place]
      card = @cards[number(label[0]) - 1]
      expect label[0] == front[row][column] and label[2] == behind
      expect label[1] == card.name
        and label[3] == card.back
        and label[4] == "d{card.deck}"
        and card.stock == stock
      piles["{layout} {place}"] = Pile { card: number(label[0]) - 1, size: run }
    }
  }

  terms.plate_price + run * terms.sheet_price
}

// Gathers a card's piles, from a line like "#1 c0 3 330 332 2 layout 1: A1; layout 2: B1".
// Returns the surplus.
fn Audit.gather(self, line: [Text], edit piles: Map<Text, Pile>) -> Int {
  var gathered = 0
  for source in line[7..].split_where(word => word == "layout") {
    for place in piles_in(source[1..]) {
      pile = piles.swap_remove("{number(source[0])} {place}") else panic("there's no such pile")
      expect pile.card == number(line[0]) - 1
      gathered += pile.size
    }
  }

  card = @cards[number(line[0]) - 1]
  needed = card.needed
  expect line[1] == card.name and gathered >= needed
  expect line[2..6].map(word => number(word)) == [card.copies, needed, gathered, gathered - needed]
  gathered - needed
}

fn Audit.follow(self, output: Str) {
  paragraphs = output.split_text("\n\n").list()
  summary = words_of(paragraphs[0])
  var piles = Map<Text, Pile>(), gathered = List<Int>(), cost = 0, surplus = 0
  for at, paragraph in paragraphs {
    lines = words_of(paragraph)
    if paragraph.starts_with("LAYOUT") { cost += @print_layout(paragraphs[at..at + 4], edit piles) }
    if paragraph.starts_with("DECK") and lines.size > 1 {
      for line in lines[4..] {
        surplus += @gather(line, edit piles)
        gathered.push(number(line[0]) - 1)
        expect number(lines[0][3]) * number(line[2]) == number(line[3])
      }
    }

    if paragraph.starts_with("BEST FOUND") {
      [chosen] = lines.filter(line => line.has("chosen")) else panic("exactly one is chosen")
      expect lines[2..].all(line => amount(line[4]) >= amount(chosen[4]))
      expect summary.any(line => line[0] == lines[0][3] and line[5] == chosen[4])
    }
  }

  wanted = List.filled_by(@cards.size, card => card).filter(card => @cards[card].needed > 0)
  expect piles.is_empty() and gathered.sorted() == wanted
  total = summary[summary.size - 1]
  expect number(total[3]) == @cards.sum(card => card.needed)
  expect number(total[4]) == surplus and amount(total[5]) == cost
}

pub fn audit(game: Game, output: Str) { Audit { game, cards: game.cards() }.follow(output) }

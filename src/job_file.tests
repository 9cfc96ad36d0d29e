import random { Rng }
import ./games { Game }
import ./samples { linen_with_back_plates, linen_with_breaks, small_job, small_job_file }

// The message for the sample file, once `before` has been changed to `after`.
fn mistake(before: Str, after: Str) -> Text {
  _ = parse(small_job_file.replace(before, after)) catch e { return e.text() }
  "no mistake"
}

test "a file is read whatever the order of its sections" {
  expect parse(small_job_file) == small_job()
}

test "a printer's minimum run and run step are read" {
  stock = parse(small_job_file + "\nminimum run = 200\nrun step = 25").stocks[1]
  expect stock.minimum_run == 200 and stock.run_step == 25
}

// The message once these lines are added below Linen's sheet price of 0.50, from line 11 on.
fn mistake_in_breaks(lines: Str) -> Text { mistake("0.50", "0.50\n{lines}") }

test "price breaks are read in any order" {
  file = small_job_file + "\nsheet price from 2000 = 0.3\nSheet Price From\t 1150 = 0.375"
  expect parse(file).stocks[1].breaks == linen_with_breaks().breaks
  expect mistake_in_breaks("sheet price from 2 = 0.5\nsheet price from 1000000000 = 0")
    == "no mistake"
}

test "a break's length is a whole number from 2 to a billion" {
  length = each("1", "0", "-5", "1000000001", "99999999999999999999", "1,000", "2.5", "n", "9 up")
  expect mistake_in_breaks("sheet price from {length} = 0.4")
    == "line 11: a break's length must be a whole number from 2 to 1000000000, not '{length}'"
}

test "a break needs a length and a price, and belongs to a stock" {
  line = each("sheet price from = 0.4", "sheet price from500 = 0.4", "sheet price from 500 = -1")
  expect mistake_in_breaks(line).starts_with("line 11:")
  expect mistake("spares", "sheet price from 500")
    .starts_with("line 29: 'sheet price from 500' isn't")
}

test "a break that repeats a length is refused, however that's written" {
  length = each("500", "0500", " 500", "+500")
  expect mistake_in_breaks("sheet price from 500 = 0.4\nsheet price from {length} = 0.4")
    == "line 12: 'sheet price from 500' is set twice"
}

test "a break that raises the price is refused at its own line" {
  expect mistake_in_breaks("sheet price from 500 = 0.5001")
    == "line 11: a sheet can't cost more in a run of 500 than in a run of 499"
  expect mistake_in_breaks("sheet price from 2000 = 0.45\nsheet price from 1000 = 0.4")
    == "line 11: a sheet can't cost more in a run of 2000 than in a run of 1999"
}

test "the front and back plates may each have a price" {
  file =
    small_job_file.replace("plate price = 100", "back plate price = 40\nfront plate price = 60")
  expect parse(file).stocks[0] == linen_with_back_plates()
}

test "a plate price for one side can't go with the one for both" {
  (front, back) = ("front plate price = 60\n", "back plate price = 40\n")
  expect mistake("plate price", each("\n" + front, "\n" + back, front + back) + "plate price")
    == "line 11: 'plate price' is for both sides, so it can't go with a front or back plate price"
}

test "a plate price for one side needs the other" {
  (given, missing) = each(("front", "back"), ("back", "front"))
  expect mistake("plate price", "{given} plate price")
    == "line 3: the stock Linen needs a setting for '{missing} plate price'"
}

test "a stock fills its blanks only if it says yes, in any case" {
  (value, fills) = each(("yes", true), ("Yes", true), ("YES", true), ("no", false), ("nO", false))
  stocks = parse(small_job_file + "\nFill Blanks = {value}").stocks
  expect stocks.map(stock => stock.fills_blanks) == [false, fills]
}

test "fill blanks takes only yes or no, and belongs to a stock" {
  value = each("Phoenix", "y", "true", "1", "yes please")
  expect mistake("0.50", "0.50\nfill blanks = {value}")
    == "line 11: fill blanks must be yes or no, not '{value}'"
  expect mistake("0.50", "0.50\nfill blanks =") == "line 11: 'fill blanks' has no value"
  expect mistake("spares = 10", "fill blanks = yes").starts_with("line 29: 'fill blanks' isn't")
}

test "a missing or misspelled setting is refused" {
  expect mistake("spoilage = 10%", "")
    == "line 1: the top of the file needs a setting for 'spoilage'"
  expect mistake("turn = left-right", "") == "line 3: the stock Linen needs a setting for 'turn'"
  expect mistake(" | back = Ember", "") == "line 27: the deck Bonus needs a setting for 'back'"
  expect mistake("spares", "spare")
    == "line 29: 'spare' isn't a setting of the deck Bonus, which takes: stock, back, spares"
  expect mistake("| stock", "| finish")
    == "line 30: 'finish' isn't a setting of the card Phoenix, which takes: stock, back"
  expect mistake("2 x Bonus", "2 x Bonus | stock = Foil")
    == "line 25: a deck in a pledge takes no settings"
}

test "a value outside its range is refused" {
  expect mistake("= 80", "= -1")
    == "line 19: backers must be a whole number from 0 to 1000000000, not '-1'"
  expect mistake("= 80", "= 1,200").starts_with("line 19: backers must be")
  expect mistake("= 80", "= 99999999999999999999").starts_with("line 19: backers must be")
  expect mistake("3 x", "0 x").starts_with("line 15: the count must be a whole number from 1")
  expect mistake("rows = 2", "rows = {each(0, 51)}").starts_with("line 7: rows must be")
  expect mistake("0.50", each("-1", "0.00001", "0,50", "$1", "1000000001"))
    .starts_with("line 10: sheet price must be")
  expect mistake("10%", each("0.05", "101%", "-1%", "0.001%"))
    .starts_with("line 1: spoilage must be")
  expect mistake("left-right", "sideways")
    == "line 8: turn must be left-right or top-bottom, not 'sideways'"
}

test "a name has to be listed exactly once" {
  expect mistake("2 x Bonus", "2 x Promo") == "line 25: there's no [deck Promo]"
  expect mistake("stock = Foil", "stock = Gloss") == "line 30: there's no [stock Gloss]"
  expect mistake("Dragon", "GOBLIN") == "line 16: the card GOBLIN is listed twice"
  expect mistake("[stock Foil]", "[stock linen]") == "line 32: the stock linen is listed twice"
  expect mistake("[deck Bonus]", "[deck Base]") == "line 27: the deck Base is listed twice"
  expect mistake("Deluxe", "Core") == "line 22: the pledge Core is listed twice"
  expect mistake("2 x Bonus", "2 x Base") == "line 25: the deck Base is listed twice"
  expect mistake("Phoenix", "Goblin") == "no mistake"
}

test "a section has to be of a known kind, with the list that suits it" {
  expect mistake("[pledge Core]", "[tier Core]")
    == "line 18: a heading begins with stock, deck or pledge, not 'tier'"
  expect mistake("1 x Base", "") == "line 18: the pledge Core lists nothing"
  expect mistake("0.50", "0.50\n1 x Goblin")
    == "line 11: this belongs under a [deck] or a [pledge] heading"
}

test "only a card's name or a back is refused for holding a card" {
  expect mistake("3 x Goblin", "3 x x Factor") == "no mistake"
  expect mistake("310 gsm", "63 x 88 mm") == "no mistake"
  expect mistake("= linen", "= 2 x varnish") == "no mistake"
  expect mistake("3 x Goblin", "# was 2 x Spark\n3 x Goblin") == "no mistake"

  // A stock's name and a deck's come up again in the lines that refer to them.
  expect mistake(each("Linen", "Foil", "Bonus", "Core"), "2 x Fun") == "no mistake"
}

test "only a card's name or a back is refused for holding a setting" {
  expect mistake("310 gsm", "card stock: 310 gsm") == "no mistake"
  expect mistake("= linen", "= front: gloss, back: matte") == "no mistake"
  expect mistake("3 x Goblin", "# spares: 50\n3 x Goblin") == "no mistake"
  expect mistake(each("Linen", "Foil", "Bonus", "Core"), "Rolling Stock: Red") == "no mistake"
}

test "a clash of backs gives both lines, and how to put it right for one back or for two" {
  expect mistake("| back = Ember", "| back = EMBER")
    == "line 30: the back 'EMBER' looks like 'Ember' on line 14, but differs in case, spaces, "
      + "invisible characters or how an accent was typed. If they're one back, copy its name from "
      + "one line to the other. If they're two, give one a different name"
}

test "a tab inside a back is part of its spelling, and the spaces around it aren't" {
  expect mistake("Lair", "Old Lair\n1 x Egg | back = Old\tLair").starts_with("line 17: the back")
  expect mistake("Lair", "Old\tLair\n1 x Egg | back =\t Old\tLair\u{a0} | stock = Foil")
    == "no mistake"
}

test "the slips that README.md warns of are read as they're written" {
  file = small_job_file
    .replace("Dragon |", "Dragon, stock Foil |")
    .replace("= foil", "= foil, minimum run: 1000")
    .replace("| back = Ember", "| back = Ember # same as Base")
    .replace("plate price = 100", "plate price = 1.200")
  job = parse(file)
  expect job.cards[1].name == "Dragon, stock Foil" and job.cards[1].stock == 0
  expect job.stocks[1].finish == "foil, minimum run: 1000" and job.stocks[1].minimum_run == 1
  expect job.cards[2].back == "Ember # same as Base"
  expect job.stocks[0].plate_price == 1.2
}

test "a damaged file is read or refused, without a panic" (position: u16, new_byte: u8?) {
  var file = copy small_job_file.bytes
  index = Int(position) % file.size
  if new_byte is some(byte) { file[index] = byte } else { file.truncate(index) }
  _ = parse(file.utf8_lossy()) catch _ { return }
}

// The line at which the file is refused, if it is.
fn refused_at(lines: [Text]) -> Int? {
  _ = parse(lines.join("\n")) catch e { return e.line }
  none
}

fn lines_of(game: Game) -> List<Text> { game.file().lines().map(line => copy line) }

test "wherever a job names a stock, it has to be one that it defines" (game: Game) {
  lines = lines_of(game)
  expect refused_at(lines) is none
  for index, line in lines {
    if not line.contains("stock = ") { continue }
    var changed = copy lines
    changed[index] = line.replace("stock = ", "stock = un")
    expect refused_at(changed) == index + 1
  }
}

// Adds `extra` to each line of each deck in turn, and expects a refusal at that line.
fn expect_refused_after_each_deck_line(game: Game, extra: Str) {
  lines = lines_of(game)
  var is_in_deck = false
  for index, line in lines {
    if line.starts_with("[") { is_in_deck = line.starts_with("[deck") }
    if not is_in_deck { continue }
    var changed = copy lines
    changed[index].add(extra)
    expect refused_at(changed) == index + 1
  }
}

// What someone might leave between two things that belong on different lines.
table Joint | text: Str {
  space     | " "
  tab       | "\t"
  comma     | ", "
  semicolon | ";"
  bar       | " | "
  hash      | " # "
  bracket   | " ("
}

table Gap | text: Str {
  space   | " "
  tab     | "\t"
  wide    | " \t "
  pasted  | " \u{a0}"
}

table Times | text: Str {
  small     | "x"
  capital   | "X"
  sign      | "×"
}

table Ending | text: Str {
  name       | "Cinder"
  digits     | "52"
  times      | "x"
  accented   | "Épée"
  settings   | "Cinder | stock = s1"
}

data CardLine { copies: PositiveCount, before: Gap, times: Times, after: Gap, ending: Ending }

fn CardLine.written(self) -> Text {
  "{@copies}{@before.text}{@times.text}{@after.text}{@ending.text}"
}

test "whichever line of a deck a card runs onto, the job is refused" (
  game: Game,
  joint: Joint?,
  card: CardLine,
) {
  // On a line of its own, it's a card.
  job = parse(game.file() + "[deck Last]\nstock = s0\nback = B\n{card.written()}")
  expect job.cards.last()?.copies == card.copies

  expect_refused_after_each_deck_line(game, "{joint?.text else ""}{card.written()}")
}

table DeckSetting | key: Str | value: Str {
  stock           | "stock"  | "s1"
  back            | "back"   | "Lair"
  spares          | "spares" | "50"
}

// Bit i of `capitals` says whether the key's letter i is a capital.
data SettingLine { setting: DeckSetting, capitals: u8, before: Gap?, has_colon: Bool, after: Gap? }

fn SettingLine.written(self) -> Text {
  var key = ""
  for index in 0..@setting.key.size {
    letter = @setting.key[index..index + 1]
    key.add(if ((@capitals >> index) & 1) == 1 { letter.upper_ascii() } else { letter })
  }

  sign = if @has_colon { ":" } else { "=" }
  "{key}{@before?.text else ""}{sign}{@after?.text else ""}{@setting.value}"
}

test "whichever line of a deck a setting runs onto, the job is refused" (
  game: Game,
  joint: Joint,
  setting: SettingLine,
) {
  // A bar and an = are the right way to give a card a setting.
  if joint is :bar and not setting.has_colon { return }
  expect_refused_after_each_deck_line(game, "{joint.text}{setting.written()}")
}

const spaces = " |  | \t|\u{a0}|\u{2003}\u{3000}|\u{202f}| \u{200b} "

// Backs that all differ. Each is a list of parts, with the ways to type a part between bars.
const typed_backs: List<List<Str>> = [
  ["Caf|caf|CAF", "e|E"],
  ["Caf|caf|CAF", "é|É|e\u{301}|E\u{200d}\u{301}"],
  ["Act|ACT", spaces, "1", spaces, "1"],
  ["Act|ACT", spaces, "1", "1"],
  ["Act|ACT", "1", "1"],
  ["Огонь|огонь"],
]

const unseen: List<Str> = ["\u{ad}", "\u{200b}", "\u{200c}", "\u{200d}", "\u{2060}", "\u{feff}"]

// Each part has a chance of being typed in an unusual way.
fn typed(parts: [Str], chance: F64, edit rng: Rng) -> Text {
  var back = ""
  if rng.chance(chance) { back.add("{unseen[rng.below(unseen.size)]} ") }
  for part in parts {
    ways = part.split('|').list()
    back.add(ways[if rng.chance(chance) { rng.below(ways.size) } else { 0 }])
    if rng.chance(chance) { back.add(unseen[rng.below(unseen.size)]) }
  }

  if rng.chance(chance) { back.add(" {unseen[rng.below(unseen.size)]}") }
  back
}

test "wherever one back is typed in two ways, the job is refused at the second, and not otherwise" (
  game: Game,
  seed: u64,
) {
  chance = each(0.0, 0.02, 0.2)
  var lines = lines_of(game), rng = random.new(seed), written = List<(Int, Text)>()
  var first_clash: Int? = none
  for index, edit line in lines {
    (before, some(_)) = line.cut_text("back = ") else continue
    meant = rng.below(typed_backs.size)
    back = typed(typed_backs[meant], chance, edit rng)
    if first_clash is none and written.any(earlier => earlier.0 == meant and earlier.1 != back) {
      first_clash = index + 1
    }

    line = "{before}back = {back}"
    written.push((meant, back))
  }

  expect refused_at(lines) == first_clash
}

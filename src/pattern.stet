// The problem for one stock, without its names: cover some needs with sheets of a given size.
//
// Runs and needs are both counted in the printer's run steps, so any whole number is a valid run
// once it reaches the minimum.

pub data Press { positions: Int, minimum_run: Int } where positions >= 1, minimum_run >= 1
pub data Need { card: Size, count: Int } where count >= 1

// A layout, with a card for each position that isn't blank. If the stock has separate back
// plates, `plate` is the number of the one that it uses.
pub data Pattern { run: Int, cards: List<Size>, plate: Size = 0 }

pub fn total_run(patterns: [Pattern]) -> Int { patterns.sum(pattern => pattern.run) }

// The fewest sheets that could hold the needs, if no position were wasted.
pub fn Press.fewest_sheets(self, needs: [Need]) -> Int {
  needs.sum(need => need.count).ceil_div(@positions)
}

// Returns the shortest run that covers the needs with one layout, or none if there are more cards
// than positions.
pub fn Press.one_layout(self, needs: [Need]) -> Pattern? {
  if needs.size > @positions { return none }

  var low = max(@minimum_run, @fewest_sheets(needs)), high = low
  for need in needs { high = max(high, need.count) }
  while low < high {
    middle = low + (high - low) / 2
    if needs.sum(need => need.count.ceil_div(middle)) <= @positions {
      high = middle
    } else {
      low = middle + 1
    }
  }

  var cards = List<Size>()
  for need in needs { cards.grow_by(need.count.ceil_div(low), need.card) }
  Pattern { run: low, cards }
}

// Covers the needs with as few layouts as possible, putting cards with like needs together.
pub fn Press.fewest_layouts(self, needs: [Need]) -> List<Pattern> {
  largest_first = needs.sorted_by(need => -need.count)
  var patterns = List<Pattern>()
  for group in largest_first.chunks(@positions) {
    patterns.push(@one_layout(group) else panic("a group has a position for each card"))
  }

  patterns
}

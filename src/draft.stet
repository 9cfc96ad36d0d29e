// A set of layouts that covers one stock's needs, which the search changes a few layouts at a time.
import ./pattern { Need, Pattern, Press, total_run }

// The patterns are kept longest run first. `spare` has how many of each card they yield beyond its
// need, so that a change doesn't have to look at the layouts that it leaves alone.
pub type Draft { pub readonly patterns: List<Pattern>, pub readonly sheets: Int, spare: List<Int> }

// The needs have to be for cards 0, 1, 2 and so on.
pub fn Draft.new(needs: [Need], take patterns: List<Pattern>) -> Draft {
  var draft = Draft { patterns: [], sheets: 0, spare: needs.map(need => -need.count) }
  patterns.sort_by(one => -one.run)  // Otherwise, inserting each would move many of the others.
  draft.replace([], patterns)
  draft
}

// What would be missing if the patterns at these indexes weren't printed.
pub fn Draft.needs_without(self, indexes: [Int]) -> List<Need> {
  var lost = Map<Size, Int>()
  for index in indexes {
    for card in @patterns[index].cards { lost.get_or_insert(card, 0) += @patterns[index].run }
  }

  var needs = List<Need>()
  for card, count in lost {
    if count > @spare[card] { needs.push(Need { card, count: count - @spare[card] }) }
  }

  needs
}

// Roughly how many of a layout's cards are blank or surplus.
pub fn Draft.waste(self, index: Int, press: Press) -> Int {
  one = @patterns[index]
  (press.positions - one.cards.size) * one.run + one.cards.sum(card => min(@spare[card], one.run))
}

pub fn Draft.replace(edit self, indexes: [Int], take added: List<Pattern>) {
  for index in reverse indexes.sorted() {
    removed = @patterns.remove(index)
    @sheets -= removed.run
    for card in removed.cards { @spare[card] -= removed.run }
  }

  @sheets += total_run(added)
  for one in take added {
    for card in one.cards { @spare[card] += one.run }
    @patterns.insert(@patterns.partition_point(other => other.run >= one.run), one)
  }
}

// Shortens each run as far as it can go, and then blanks the positions that only make surplus.
// Layouts that end up blank are dropped, and ones that end up the same share their plates.
pub fn Draft.tidied(self, press: Press) -> List<Pattern> { @tidied_with(press, run => run) }

// `choose_run` is given the shortest run that would do, and may return a longer one.
pub fn Draft.tidied_with(self, press: Press, choose_run: fn(Int) -> Int) -> List<Pattern> {
  var spare = copy @spare, runs = Map<List<Size>, (Int, Size)>()
  for one in @patterns {
    cards = one.cards.sorted()
    var cut = one.run - press.minimum_run
    for alike in cards.chunks_by(card => card) { cut = min(cut, spare[alike[0]] / alike.size) }
    run = choose_run(one.run - cut)
    for card in cards { spare[card] += run - one.run }

    var kept = List<Size>()
    for card in cards {
      if spare[card] >= run { spare[card] -= run } else { kept.push(card) }
    }

    if not kept.is_empty() { runs.get_or_insert(kept, (0, one.plate)).0 += run }
  }

  runs.map((cards, (run, plate)) => Pattern { run, cards, plate }).sorted_by(one => -one.run)
}

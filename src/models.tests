// Slow and obvious answers to small problems, to test the search against.
import ./job { Break, Card, Deck, Job, Money, Price, Stock }
import ./pattern { Need, Pattern, Press }
import ./samples { linen }
import ./sheet { Grid }

pub type SmallCount = Int where 1 <= it <= 24
pub type SmallCounts = List<SmallCount> where 1 <= it.size <= 5
pub type SmallPositions = Int where 1 <= it <= 5
pub type SmallMinimum = Int where 1 <= it <= 6

pub fn needs_of(counts: [Int]) -> List<Need> {
  List.filled_by(counts.size, card => Need { card, count: counts[card] })
}

pub fn covers(press: Press, needs: [Need], patterns: [Pattern]) -> Bool {
  patterns.all(one => one.cards.size <= press.positions and one.run >= press.minimum_run)
    and needs.all(need => {
      patterns.sum(one => one.run * one.cards.count(card => card == need.card)) >= need.count
    })
}

// Tries every way to give the cards positions. `missing` is what the first card still needs, and it
// takes positions only from layout `from` on, so that no way is tried twice.
fn can_place(runs: [Int], edit free: List<Int>, missing: Int, from: Int, rest: [Need]) -> Bool {
  if missing <= 0 {
    next = rest.first() else return true
    return can_place(runs, edit free, next.count, 0, rest[1..])
  }

  for layout in from..runs.size {
    if free[layout] == 0 { continue }
    free[layout] -= 1
    fits = can_place(runs, edit free, missing - runs[layout], layout, rest)
    free[layout] += 1
    if fits { return true }
  }

  false
}

// Tries every way to share `sheets` among `more` layouts, with the shortest runs first.
fn can_share(press: Press, needs: [Need], runs: [Int], more: Int, sheets: Int) -> Bool {
  if more == 0 {
    var free = List.filled(runs.size, press.positions)
    return sheets == 0 and can_place(runs, edit free, 0, 0, needs)
  }

  for run in (runs.last() else press.minimum_run)..=sheets {
    if can_share(press, needs, runs + [run], more - 1, sheets - run) { return true }
  }

  false
}

// The fewest sheets that cover the needs with exactly this many layouts.
pub fn best_total(press: Press, needs: [Need], layout_count: Int) -> Int? {
  if needs.size > layout_count * press.positions { return none }

  var sheets = 1
  while not can_share(press, needs, [], layout_count, sheets) { sheets += 1 }
  sheets
}

type SmallPrice = Int where 0 <= it <= 9
type SmallBack = Int where 0 <= it <= 2

// Each cut is how much further on the next break is, and what it takes off the price. Tests try
// every run up to the last break, so there are only a few.
type Cuts = List<(SmallGap, SmallCut)> where it.size <= 6
type SmallGap = Int where 1 <= it <= 6
type SmallCut = Int where 0 <= it <= 2

pub data SmallQuote {
  positions: SmallPositions,
  minimum_run: SmallMinimum,
  sheet_price: SmallPrice,
  cuts: Cuts,
  backs: [SmallBack; 5],
}

pub fn whole_price(amount: Int) -> Price {
  Money.read("{amount}") else panic("it's a whole number")
}

pub fn SmallQuote.stock(self) -> Stock {
  var breaks = List<Break>(), length = 1
  for (gap, _) in @cuts {
    length += gap
    breaks.push(Break { length, price: whole_price(@cost(length) / length) })
  }

  Stock {
    ..linen(),
    grid: Grid { columns: @positions, rows: 1 },
    sheet_price: whole_price(@sheet_price),
    breaks,
    minimum_run: @minimum_run,
  }
}

pub fn SmallQuote.cost(self, run: Int) -> Int {
  var length = 1, price = Int(@sheet_price)
  for (gap, cut) in @cuts {
    length += gap
    if run >= length { price = max(price - cut, 0) }
  }

  run * price
}

// No need and no break calls for a longer run.
pub fn SmallQuote.longest_run(self) -> Int { max(24, 1 + @cuts.sum(((gap, _)) => Int(gap))) }

// Whether each plate has room for the backs of all of its layouts.
pub fn SmallQuote.plates_fit(self, layouts: [Pattern]) -> Bool {
  layouts.all(one => {
    held = [0, 1, 2].sum(back => {
      var most = 0
      for other in layouts {
        if other.plate == one.plate {
          most = max(most, other.cards.count(card => @backs[card] == back))
        }
      }

      most
    })

    held <= @positions
  })
}

// As `can_place`, but it adds the cards to layouts that have back plates. Those with no run are
// left as they are.
pub fn SmallQuote.can_add(
  self,
  edit layouts: List<Pattern>,
  needs: [Need],
  made: Int = 0,
  from: Int = 0,
) -> Bool {
  need = needs.first() else return true
  if made >= need.count { return @can_add(edit layouts, needs[1..]) }

  for at in from..layouts.size {
    if layouts[at].run == 0 { continue }
    layouts[at].cards.push(need.card)
    more = made + layouts[at].run
    fits = @plates_fit(layouts) and @can_add(edit layouts, needs, more, at)
    _ = layouts[at].cards.pop()
    if fits { return true }
  }

  false
}

type PlatePrice = Int where 0 <= it <= 30
type Counts = List<SmallCount> where 1 <= it.size <= 4

// One stock with separate plates, and a deck of one card for each count.
pub data SmallJob { quote: SmallQuote, counts: Counts, front: PlatePrice, back: PlatePrice }

pub fn SmallJob.job(self) -> Job {
  Job {
    spoilage: 0,
    stocks: [
      Stock {
        ..@quote.stock(),
        plate_price: whole_price(@front),
        back_plate_price: whole_price(@back),
      },
    ],
    decks: @counts.map(spares => Deck { name: "D", spares }),
    cards: List.filled_by(@counts.size, deck => {
      Card { name: "C", back: "{@quote.backs[deck]}", deck, copies: 1, stock: 0 }
    }),
    pledges: [],
  }
}

// Whether these empty layouts, with up to `more` others, make a plan of a lower rank than this.
pub fn SmallJob.can_beat(
  self,
  rank: (Int, Int, Int),
  take layouts: List<Pattern>,
  more: Int,
) -> Bool {
  plates = Set.of(layouts.map(one => one.plate)).size
  cost = plates * @back + layouts.sum(one => @front + @quote.cost(one.run))
  sheets = layouts.sum(one => one.run)
  if (cost, layouts.size, sheets) >= rank { return false }

  counts = @counts.map(count => Int(count))
  if sheets * @quote.positions >= counts.sum() and @quote.can_add(edit layouts, needs_of(counts)) {
    return true
  }

  if more == 0 { return false }

  for run in (layouts.last()?.run else @quote.minimum_run)..=@quote.longest_run() {
    for plate in 0..=plates {
      if @can_beat(rank, layouts + [Pattern { run, cards: [], plate }], more - 1) { return true }
    }
  }

  false
}

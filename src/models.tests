// Slow and obvious answers to small problems, to test the search against.
import ./pattern { Need, Pattern, Press }

pub type SmallCount = Int where 1 <= it <= 24
pub type SmallCounts = List<SmallCount> where 1 <= it.size <= 5
pub type SmallPositions = Int where 1 <= it <= 5
pub type SmallMinimum = Int where 1 <= it <= 6

pub fn needs_of(counts: [Int]) -> List<Need> {
  List.filled_by(counts.size, card => Need { card, count: counts[card] })
}

pub fn covers(press: Press, needs: [Need], patterns: [Pattern]) -> Bool {
  patterns.all(one => one.cards.size <= press.positions and one.run >= press.minimum_run)
    and needs.all(need => {
      patterns.sum(one => one.run * one.cards.count(card => card == need.card)) >= need.count
    })
}

// Tries every way to give the cards positions. `missing` is what the first card still needs, and it
// takes positions only from layout `from` on, so that no way is tried twice.
fn can_place(runs: [Int], edit free: List<Int>, missing: Int, from: Int, rest: [Need]) -> Bool {
  if missing <= 0 {
    next = rest.first() else return true
    return can_place(runs, edit free, next.count, 0, rest[1..])
  }

  for layout in from..runs.size {
    if free[layout] == 0 { continue }
    free[layout] -= 1
    fits = can_place(runs, edit free, missing - runs[layout], layout, rest)
    free[layout] += 1
    if fits { return true }
  }

  false
}

// Tries every way to share `sheets` among `more` layouts, with the shortest runs first.
fn can_share(press: Press, needs: [Need], runs: [Int], more: Int, sheets: Int) -> Bool {
  if more == 0 {
    var free = List.filled(runs.size, press.positions)
    return sheets == 0 and can_place(runs, edit free, 0, 0, needs)
  }

  for run in (runs.last() else press.minimum_run)..=sheets {
    if can_share(press, needs, runs + [run], more - 1, sheets - run) { return true }
  }

  false
}

// The fewest sheets that cover the needs with exactly this many layouts.
pub fn best_total(press: Press, needs: [Need], layout_count: Int) -> Int? {
  if needs.size > layout_count * press.positions { return none }

  var sheets = 1
  while not can_share(press, needs, [], layout_count, sheets) { sheets += 1 }
  sheets
}

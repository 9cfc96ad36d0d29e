// Finds the fewest sheets that cover some needs with two layouts.
//
// Once both runs are fixed, sharing out the positions is a knapsack problem. The runs are found by
// bisection, which can rule out a whole range of them with one knapsack.
import ./budget { Budget, work_per_row }
import ./pattern { Need, Pattern, Press }
import ./sheet { max_extent }

pub data Runs { long: Int, short: Int }

// How many positions a card needs on the short run, if it has `on_long` on the long one.
fn Runs.on_short(self, count: Int, on_long: Int) -> Int {
  max(count - on_long * @long, 0).ceil_div(@short)
}

// A number of positions, or one more than the sheet has, which stands for "too many".
pub type Places = u16 where it <= max_extent * max_extent + 1

// Row i of `table` is about the first i needs. For each number of positions that they may take on
// the long run, it has the fewest that they then take on the short one.
pub type Knapsack { press: Press, needs: [Need], table: List<List<Places>> }

pub fn Knapsack.new(press: Press, needs: [Need]) -> Knapsack {
  row = List.filled(press.positions + 1, Places(0))
  Knapsack { press, needs, table: List.filled(needs.size + 1, row) }
}

// How many entries of a row fit in one vector.
const lanes = 16

// Sets each `row[i]` to `previous[i] + added`, if that's less. In a knapsack, that tries one choice
// for the next item, which takes `added` places, on top of the best for the items before it.
pub simd fn lower(edit row: [Places], previous: [Places], added: Places) {
  require row.size == previous.size

  if row.size < lanes {
    for index in 0..row.size { row[index] = min(row[index], previous[index] + added) }
    return
  }

  // The last vector overlaps the others, which is quicker than finishing an entry at a time.
  tail = row.size - lanes
  var last = [Places(0); lanes]
  for index in 0..lanes {
    last[index] = min(row[tail + index], previous[tail + index] + added)
  }

  for index in 0..row.size / lanes * lanes { row[index] = min(row[index], previous[index] + added) }
  for index in 0..lanes { row[tail + index] = last[index] }
}

// The ways to split one need between two runs, which may be those at either end of a range.
data Splits { count: Int, positions: Int, one_end: Runs, other_end: Runs }

// Visits each useful split, as its positions on the long run and on the short one.
inline fn Splits.for_each(self, edit budget: Budget, visit: fn(Int, Places)) {
  for on_long in 0..=@positions {
    budget.spend(work_per_row(@positions))
    on_short = min(@one_end.on_short(@count, on_long), @other_end.on_short(@count, on_long))
    if on_short > @positions { continue }

    visit(on_long, Places(on_short))
    if on_short == 0 { break }
  }
}

// Works out a knapsack's next row, which has to begin as "too many". Each entry gets the best, over
// all of the splits, of that split plus what the earlier needs take with the positions that it
// leaves.
inline fn Splits.lower_row(self, edit row: [Places], previous: [Places], edit budget: Budget) {
  @for_each(edit budget, (on_long, on_short) => {
    lower(edit row[on_long..], previous[..=@positions - on_long], on_short)
  })
}

// From this many positions on, `lower_long_row` is the quicker. Below it, `lower_row` is.
const many_positions = 200

// Gives the same row as `lower_row`, but reads only the part of the previous one that falls from
// "too many" to 0. An entry before that part lowers nothing, and one after it does no better than a
// split with more on the long run.
inline fn Splits.lower_long_row(self, edit row: [Places], previous: [Places], edit budget: Budget) {
  start = previous.partition_point(places => places > @positions)
  end = previous.partition_point(places => places > 0)
  @for_each(edit budget, (on_long, on_short) => {
    if start + on_long > @positions { return }

    falling = previous[start..=min(end, @positions - on_long)]
    lower(edit row[start + on_long..][..falling.size], falling, on_short)
    if on_short == 0 { row[start + on_long + falling.size..].fill(0) }
  })
}

// Returns false only if no runs between these two, with the same total, can cover the needs. What a
// card gets is linear in the runs, so it's most at one end, and here each card may choose its end.
// If both ends are the same, the answer is exact.
pub simd fn Knapsack.may_fit(
  edit self,
  one_end: Runs,
  other_end: Runs,
  edit budget: Budget,
) -> Bool {
  positions = @press.positions
  for index, need in @needs {
    splits = Splits { count: need.count, positions, one_end, other_end }
    @table.edit_two(index, index + 1, (previous, row) => {
      row.fill(Places(positions + 1))
      if positions < many_positions {
        splits.lower_row(edit row, previous, edit budget)
      } else {
        splits.lower_long_row(edit row, previous, edit budget)
      }
    })

    if @table[index + 1][positions] > positions { return false }
  }

  true
}

// Looks for runs that add up to `total`, of which the short one is from `low` to `high`.
fn Knapsack.find_runs(edit self, total: Int, low: Int, high: Int, edit budget: Budget) -> Runs? {
  if low > high or budget.is_spent() { return none }

  one_end = Runs { long: total - low, short: low }
  if not @may_fit(one_end, Runs { long: total - high, short: high }, edit budget) { return none }
  if low == high { return one_end }

  middle = low + (high - low) / 2
  @find_runs(total, middle + 1, high, edit budget) else @find_runs(total, low, middle, edit budget)
}

// Once `may_fit` has returned true, gives the fewest positions that the needs take on the short
// run.
pub fn Knapsack.on_short(self, most_on_long: Int) -> Int { @table[@needs.size][most_on_long] }

// Once these runs have been found to fit, reads the cards of each back from the table.
pub fn Knapsack.cards(self, runs: Runs, most_on_long: Int) -> (List<Size>, List<Size>) {
  var long = List<Size>(), short = List<Size>()
  for index, need in reverse @needs {
    free = most_on_long - long.size
    var on_long = 0
    while @table[index][free - on_long] + runs.on_short(need.count, on_long)
        != @table[index + 1][free] {
      on_long += 1
    }

    long.grow_by(on_long, need.card)
    short.grow_by(runs.on_short(need.count, on_long), need.card)
  }

  (long, short)
}

fn Knapsack.patterns(edit self, runs: Runs, edit budget: Budget) -> List<Pattern> {
  if not @may_fit(runs, runs, edit budget) { panic("these runs were found to fit") }

  (long, short) = @cards(runs, @press.positions)
  [Pattern { run: runs.long, cards: long }, Pattern { run: runs.short, cards: short }]
}

// Returns the two layouts with the fewest sheets, or none if that's more than `most_sheets`. If the
// budget runs out, it returns the best that it has found.
pub fn two_layouts(
  press: Press,
  needs: [Need],
  most_sheets: Int,
  edit budget: Budget,
) -> List<Pattern>? {
  var low = max(2 * press.minimum_run, press.fewest_sheets(needs)), total = most_sheets
  if needs.size > 2 * press.positions or total < low { return none }

  var knapsack = Knapsack(press, needs)
  var best = try knapsack.find_runs(total, press.minimum_run, total / 2, edit budget)
  while low < total {
    middle = low + (total - low) / 2
    if knapsack.find_runs(middle, press.minimum_run, middle / 2, edit budget) is some(runs) {
      (best, total) = (runs, middle)
    } else {
      low = middle + 1
    }
  }

  knapsack.patterns(best, edit budget)
}

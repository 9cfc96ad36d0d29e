// Finds the cheapest two layouts that cover some needs, each on a given back plate.
//
// It works as pair.stet does, but with a knapsack for each back, and it bisects on what the runs
// weigh in place of their total.
import ./budget { Budget, work_per_plate_row, work_to_try_pair }
import ./pair { Knapsack, Places, Runs, lower }
import ./pattern { Need, Pattern, Press }
import ./pricing { Pricing, Weight }
import ./room { Room }

// `long` and `short` are the plates of the two runs, and may be the same one.
type PricedPair {
  pricing: read Pricing,
  long: read Room,
  short: read Room,
  knapsacks: List<(Size, Knapsack)>,
}

// On one plate, a back takes as many positions as it has on either layout.
fn PricedPair.share_one_plate(self) -> List<Int>? {
  var shares = List<Int>(), taken = 0
  for (back, knapsack) in @knapsacks {
    var count = @long.held[back]
    while knapsack.on_short(count) > count { count += 1 }
    shares.push(count)
    taken += @long.extra(back, count)
  }

  if taken <= @long.free { shares } else { none }
}

// The free positions that a back takes on the short run's plate, if it takes `extra` on the other.
fn PricedPair.extra_on_short(self, index: Int, extra: Int) -> Int {
  (back, knapsack) = @knapsacks[index]
  @short.extra(back, knapsack.on_short(@long.held[back] + extra))
}

// Sharing the free positions of two plates among the backs is one more knapsack problem.
fn PricedPair.share_two_plates(self, edit budget: Budget) -> List<Int>? {
  var free = @long.free, table: List<List<Places>> = [List.filled(free + 1, Places(0))]
  for index in 0..@knapsacks.size {
    var row = List.filled(free + 1, Places(@short.free + 1))
    for extra in 0..=free {
      budget.spend(work_per_plate_row(free))
      on_short = @extra_on_short(index, extra)
      if on_short > @short.free { continue }
      lower(edit row[extra..], table[index][..=free - extra], Places(on_short))
      if on_short == 0 { break }
    }

    if row[free] > @short.free { return none }
    table.push(row)
  }

  var shares = @knapsacks.map(((back, _)) => @long.held[back])
  for index in reverse 0..shares.size {
    var extra = 0
    while table[index][free - extra] + @extra_on_short(index, extra) != table[index + 1][free] {
      extra += 1
    }

    shares[index] += extra
    free -= extra
  }

  shares
}

// Returns how many positions each back gets on the long run. As with Knapsack.may_fit, it's none
// only if no runs between these two can cover the needs, and it's exact if they're the same.
fn PricedPair.shares(edit self, one_end: Runs, other_end: Runs, edit budget: Budget) -> List<Int>? {
  budget.spend(work_to_try_pair(@knapsacks.size))
  for edit one in @knapsacks {
    if not one.1.may_fit(one_end, other_end, edit budget) { return none }
  }

  if @long.plate == @short.plate { @share_one_plate() } else { @share_two_plates(edit budget) }
}

// Returns the ends of a line that no affordable runs between these two lie above.
fn PricedPair.bound(self, first: Runs, last: Runs) -> (Runs, Runs) {
  (on_long, on_short) = (@pricing.rate(first.long), @pricing.rate(first.short))
  is_straight = on_long == @pricing.rate(last.long)
    and on_short == @pricing.rate(last.short)
    and last.long < first.long < @pricing.longest_run()
  if not is_straight {
    corner = Runs { long: first.long, short: last.short }
    return (corner, corner)
  }

  // If the prices differ, the long runs have been rounded down.
  rounding = if on_long == on_short { 0 } else { 1 }
  (Runs { ..first, long: first.long + rounding }, Runs { ..last, long: last.long + rounding })
}

// Spends what the short run leaves of `most` on the long one.
fn PricedPair.runs_with(self, short: Int, most: Weight) -> Runs {
  Runs { long: @pricing.longest_within(most - @pricing.weight(short)), short }
}

// Looks for runs that weigh at most `most`, of which the short one is from `low` to `high`. Neither
// of those may be a run that's cheaper when it's lengthened.
fn PricedPair.find_runs(
  edit self,
  most: Weight,
  low: Int,
  high: Int,
  edit budget: Budget,
) -> Runs? {
  if low > high or budget.is_spent() { return none }

  first = @runs_with(low, most)
  (one_end, other_end) = @bound(first, @runs_with(high, most))
  if @shares(one_end, other_end, edit budget) is none { return none }
  if low == high { return first }

  above = @pricing.lengthened(low + (high - low) / 2 + 1)
  below = @pricing.longest_within(@pricing.weight(above) - 1)
  @find_runs(most, above, high, edit budget) else @find_runs(most, low, below, edit budget)
}

fn PricedPair.find_within(edit self, most: Weight, edit budget: Budget) -> Runs? {
  @find_runs(most, @pricing.lengthened(1), @pricing.longest_within(most / 2), edit budget)
}

fn PricedPair.weight(self, runs: Runs) -> Weight {
  @pricing.weight(runs.long) + @pricing.weight(runs.short)
}

fn PricedPair.patterns(edit self, runs: Runs, edit budget: Budget) -> List<Pattern> {
  shares = @shares(runs, runs, edit budget) else panic("these runs were found to fit")
  var long = Pattern { run: runs.long, cards: [], plate: @long.plate }
  var short = Pattern { run: runs.short, cards: [], plate: @short.plate }
  for index, (_, knapsack) in @knapsacks {
    (on_long, on_short) = knapsack.cards(runs, shares[index])
    long.cards.append(on_long)
    short.cards.append(on_short)
  }

  [long, short]
}

// Returns the two layouts whose runs weigh least, or none if that's more than `most`. If the budget
// runs out, it returns the best that it has found.
pub fn cheapest_pair(
  pricing: Pricing,
  needs: [Need],
  long: Room,
  short: Room,
  most: Weight,
  edit budget: Budget,
) -> List<Pattern>? {
  // Sheets never cost less in two runs than in one.
  var low = pricing.weight(pricing.lengthened(pricing.press.fewest_sheets(needs)))
  if needs.size > 2 * pricing.press.positions or most < low { return none }

  by_back = needs.sorted_by(need => pricing.back_ranks[need.card])
  var pair = PricedPair { pricing, long, short, knapsacks: [] }
  for alike in by_back.chunks_by(need => pricing.back_ranks[need.card]) {
    back = pricing.back_ranks[alike[0].card]
    positions = max(long.held[back] + long.free, short.held[back] + short.free)
    if alike.size > 2 * positions { return none }
    pair.knapsacks.push((back, Knapsack(Press { ..pricing.press, positions }, alike)))
  }

  // The first runs that are found are often the best, so that's tried before each bisection.
  var best = try pair.find_within(most, edit budget)
  while pair.find_within(pair.weight(best) - 1, edit budget) is some(better) {
    best = better
    middle = low + (pair.weight(best) - low) / 2
    if pair.find_within(middle, edit budget) is some(runs) { best = runs } else { low = middle + 1 }
  }

  pair.patterns(best, edit budget)
}

import ./job { Stock }
import ./models { SmallCounts, SmallQuote, covers, needs_of }
import ./samples { linen_with_breaks }

type Card = Int where 0 <= it <= 4

test "two layouts have the cheapest runs that their plates allow, and then the shortest" (
  quote: SmallQuote,
  counts: SmallCounts,
  on_plates: [List<Card>; 2],
  is_shared: Bool,
) {
  set_time_limit(120s)
  pricing = Pricing(quote.stock(), quote.backs.map(back => Size(back)))
  needs = needs_of(counts.map(count => Int(count)))
  others = List.filled_by(2, plate => {
    Pattern {
      run: 0,
      cards: on_plates[plate].first_items(quote.positions).map(card => Size(card)),
      plate,
    }
  })

  var rooms = [Room(pricing, 0), Room(pricing, if is_shared { 0 } else { 1 })]
  for edit room in rooms { room.serve(pricing, others[room.plate]) }

  var best: (Int, Int)? = none
  for long in quote.minimum_run..=quote.longest_run() {
    for short in quote.minimum_run..=long {
      rank = (quote.cost(long) + quote.cost(short), long + short)
      if best is some(lowest) and lowest <= rank { continue }
      var layouts = copy others
      for at, run in [long, short] {
        layouts.push(Pattern { run, cards: [], plate: rooms[at].plate })
      }

      if quote.can_add(edit layouts, needs) { best = rank }
    }
  }

  var budget = Budget(1_000_000)
  found = cheapest_pair(
    pricing,
    needs,
    rooms[0],
    rooms[1],
    2 * pricing.weight(quote.longest_run()),
    edit budget,
  )
  expect found.map(pair => (pair.sum(one => quote.cost(one.run)), pair.sum(one => one.run))) == best
  if found is some(pair) {
    expect covers(pricing.press, needs, pair) and quote.plates_fit(others + pair)
  }
}

test "long runs aren't tried one by one" {
  pricing = Pricing(Stock { ..linen_with_breaks(), minimum_run: 100 }, [0, 0, 1, 1])
  needs = needs_of([900_000_000, 900_000_000, 900_000_000, 7])
  var budget = Budget(1_000_000)
  found = cheapest_pair(
    pricing,
    needs,
    Room(pricing, 0),
    Room(pricing, 1),
    pricing.weight(2_000_000_000),
    edit budget,
  )
  expect found is some(pair) and covers(pricing.press, needs, pair) and not budget.is_spent()
}

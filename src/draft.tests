import ./models { covers, needs_of }

const press = Press { positions: 3, minimum_run: 2 }

fn three_layouts() -> Draft {
  Draft(needs_of([25, 8, 3]), [
    Pattern { run: 5, cards: [0, 2] },
    Pattern { run: 10, cards: [0, 0, 1] },
    Pattern { run: 2, cards: [2] },
  ])
}

test "what's missing without a layout allows for the others" {
  draft = three_layouts()
  expect draft.patterns.map(one => one.run) == [10, 5, 2]
  expect draft.needs_without([1]) == [Need { card: 0, count: 5 }, Need { card: 2, count: 1 }]
  expect draft.needs_without([2]) == []
}

test "a layout's waste is its blanks and its cards' surplus" {
  expect [0, 1, 2].map(index => three_layouts().waste(index, press)) == [2, 5 + 4, 4 + 2]
}

test "replacing layouts gives the same draft as starting again" {
  var draft = three_layouts()
  added = Pattern { run: 12, cards: [0, 2] }
  draft.replace([2, 1], [added])
  expect draft == Draft(needs_of([25, 8, 3]), [added, Pattern { run: 10, cards: [0, 0, 1] }])
}

test "tidying drops a layout that isn't needed" {
  expect three_layouts().tidied(press)
    == [Pattern { run: 10, cards: [0, 0, 1] }, Pattern { run: 5, cards: [0, 2] }]
}

test "tidying merges layouts that are the same" {
  twins: List<Pattern> = [Pattern { run: 6, cards: [0, 1] }, Pattern { run: 6, cards: [1, 0] }]
  expect Draft(needs_of([11, 9]), twins).tidied(press) == [Pattern { run: 11, cards: [0, 1] }]
}

test "tidying blanks a position just when all that it makes is surplus" {
  full = Pattern { run: 10, cards: [0, 1, 1] }
  expect Draft(needs_of([10, 11]), [full]).tidied(press) == [full]
  expect Draft(needs_of([10, 10]), [full]).tidied(press) == [Pattern { run: 10, cards: [0, 1] }]
}

type Run = Int where 2 <= it <= 9
type ThreeCards = Int where 0 <= it <= 2

test "tidying leaves no card short and no position that only makes surplus, and adds no sheet" (
  layouts: List<(Run, ThreeCards, ThreeCards)>,
  counts: [Run; 3],
) {
  var patterns = layouts.map(((run, one, other)) => Pattern { run, cards: [one, other] })
  patterns.push(Pattern { run: 9, cards: [0, 1, 2] })
  needs = needs_of([counts[0], counts[1], counts[2]])
  tidy = Draft(needs, patterns).tidied(press)
  expect covers(press, needs, tidy) and total_run(tidy) <= total_run(patterns)
  for need in needs {
    surplus = tidy.sum(one => one.run * one.cards.count(card => card == need.card)) - need.count
    expect tidy.all(one => not one.cards.has(need.card) or one.run > surplus)
  }
}

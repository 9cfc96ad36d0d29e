import ./models { SmallJob, needs_of }
import ./samples { linen_with_breaks }

test "a longer run blanks the positions that it makes needless" {
  way: List<Pattern> = [Pattern { run: 900, cards: [0, 0, 0, 0, 0, 1] }]
  expect Pricing(linen_with_breaks(), [0, 0]).settled(needs_of([4500, 900]), way)
    == [Pattern { run: 1150, cards: [0, 0, 0, 0, 1] }]
}

test "a longer run lets another be shorter" {
  way: List<Pattern> = [Pattern { run: 1500, cards: [0, 1] }, Pattern { run: 900, cards: [0, 2] }]
  expect Pricing(linen_with_breaks(), [0, 0, 0]).settled(needs_of([2400, 1000, 900]), way)
    == [Pattern { run: 1250, cards: [0, 1] }, Pattern { run: 1150, cards: [0, 2] }]
}

test "no plan of up to three layouts costs less than a small job's least cost" (problem: SmallJob) {
  used = problem.quote.backs[..problem.counts.size]
  back_ranks = used.map(back => Size(Set.of(used).count(other => other < back)))
  needs = needs_of(problem.counts.map(count => Int(count)))
  least = Pricing(problem.job().stocks[0], back_ranks).least_cost(needs)
  expect not problem.can_beat((Int(least).ceil_div(1_0000), 0, 0), [], 3)
}

// Whole jobs with real quotes, planned and compared with what's known about them.
import random
import ./games { Game }
import ./job { Card, Deck, Job, Pledge, Reward, Stock }
import ./job_file
import ./models { SmallCount, SmallQuote, needs_of, whole_price }
import ./planner { plan_job }
import ./samples { linen, linen_with_breaks }
import ./sheet { Grid }

type PlatePrice = Int where 0 <= it <= 30
type Counts = List<SmallCount> where 1 <= it.size <= 4
data Problem { quote: SmallQuote, counts: Counts, front: PlatePrice, back: PlatePrice }

fn Problem.job(self) -> Job {
  Job {
    spoilage: 0,
    stocks: [
      Stock {
        ..@quote.stock(),
        plate_price: whole_price(@front),
        back_plate_price: whole_price(@back),
      },
    ],
    decks: @counts.map(spares => Deck { name: "D", spares }),
    cards: List.filled_by(@counts.size, deck => {
      Card { name: "C", back: "{@quote.backs[deck]}", deck, copies: 1, stock: 0 }
    }),
    pledges: [],
  }
}

// Whether these empty layouts, with up to `more` others, make a plan of a lower rank than this.
fn Problem.can_beat(self, rank: (Int, Int, Int), take layouts: List<Pattern>, more: Int) -> Bool {
  plates = Set.of(layouts.map(one => one.plate)).size
  cost = plates * @back + layouts.sum(one => @front + @quote.cost(one.run))
  sheets = layouts.sum(one => one.run)
  if (cost, layouts.size, sheets) >= rank { return false }

  counts = @counts.map(count => Int(count))
  if sheets * @quote.positions >= counts.sum() and @quote.can_add(edit layouts, needs_of(counts)) {
    return true
  }

  if more == 0 { return false }

  for run in (layouts.last()?.run else @quote.minimum_run)..=@quote.longest_run() {
    for plate in 0..=plates {
      if @can_beat(rank, layouts + [Pattern { run, cards: [], plate }], more - 1) { return true }
    }
  }

  false
}

test "no plan of up to three layouts beats a small job's, in cost, then layouts, then sheets" (
  problem: Problem,
) {
  set_time_limit(120s)
  plan = plan_job(problem.job(), 1).plan
  rank = (Int(plan.cost() / 1_0000), plan.layouts.size, plan.layouts.sum(layout => layout.run))
  expect not problem.can_beat(rank, [], 3)
}

test "no plan of up to three layouts costs less than a small job's least cost" (problem: Problem) {
  used = problem.quote.backs[..problem.counts.size]
  backs = used.map(back => Size(Set.of(used).count(other => other < back)))
  needs = needs_of(problem.counts.map(count => Int(count)))
  least = Pricing(problem.job().stocks[0], backs).least_cost(needs)
  expect not problem.can_beat((Int(least).ceil_div(1_0000), 0, 0), [], 3)
}

test "a plan costs no more than the one without savings would, at the breaks" (drawn: Game) {
  set_time_limit(120s)
  game = drawn.scaled_down()
  before = plan_job(job_file.parse(game.without_savings().file()), 1).plan.layouts.sum(layout => {
    terms = game.stocks[layout.stock]
    terms.plate_price + layout.run * terms.price_at(layout.run)
  })

  expect plan_job(job_file.parse(game.file()), 1).plan.cost() <= before
}

// Draws a game of two to four boxes on one stock, and the same game with a stock for each box.
fn together_and_apart(seed: u64) -> (Job, Job) {
  var rng = random.new(seed)
  stock = Stock {
    ..(if rng.chance(0.3) { linen_with_breaks() } else { linen() }),
    grid: Grid { columns: rng.between(2, 3), rows: rng.between(1, 3) },
    plate_price: whole_price(rng.between(0, 100)),
    back_plate_price: whole_price(rng.between(0, 100)),
    minimum_run: [1, 1, 120][rng.below(3)],
    run_step: [1, 1, 25, 100][rng.below(4)],
  }

  var numbers = [50, 100, 150, 230, 1100]
  rng.shuffle(edit numbers)

  // A deck that isn't printed is in no box.
  var decks: List<Deck> = [Deck { name: "Shelved" }], pledges = List<Pledge>()
  var cards: List<Card> = [Card { name: "C", back: "3", deck: 0, copies: 1, stock: 0 }]
  most_copies = rng.between(1, 2)
  for box, made in numbers[..rng.between(2, 4)] {
    for _ in 0..rng.between(1, 4) {
      (deck, backers) = (decks.size, rng.between(0, made))
      decks.push(Deck { name: "D", spares: made - backers })
      pledges.push(Pledge { backers, rewards: [Reward { deck, copies: 1 }] })
      for _ in 0..rng.between(1, 9) {
        back = if rng.chance(0.05) { "Promo" } else { "{deck}" }
        cards.push(Card { name: "C", back, deck, copies: rng.between(1, most_copies), stock: box })
      }
    }
  }

  apart = Job { spoilage: 0, stocks: List.filled(4, stock), decks, cards, pledges }
  (Job { ..apart, cards: cards.map(card => Card { ..card, stock: 0 }) }, apart)
}

test "giving each box its own stock never saves anything" (seed: u64) {
  set_time_limit(120s)
  (together, apart) = together_and_apart(seed)
  expect plan_job(together, 1).plan.cost() <= plan_job(apart, 1).plan.cost()
}

// Plans a whole job, one stock at a time.
import parallel
import random
import ./choice {
  Candidate, cards_are_ignored, choice_is_printed, chosen_plates_are_made, find_best,
  is_best_choice, layouts_on, other_stocks_are_ignored, printing_on, sheets_on,
}
import ./contest { run_contest }
import ./demand { Demand, is_within_limits }
import ./draft { Draft }
import ./filling { has_no_unwanted_blank, with_blanks_filled }
import ./job { Job, Stock }
import ./pattern { Need, Pattern }
import ./plan { BackPlate, Layout, Plan }
import ./pricing { Pricing }
import ./quote { Cost, plates_cost, quoted_run }
import ./search { budgeted_size, search }
import ./sharing
import ./starts { by_backs }

// How long to search. The time grows in step with it.
pub type Effort = Int where 1 <= it <= 1_000_000

const work_per_effort = 40_000

// One search can get stuck, so several run side by side. Their number is fixed, and not the number
// of cores, so that a job gets the same plan on every machine.
const seeds = [0, 1, 2, 3]

// The plain way takes memory for each copy of a card, and one line can ask for a billion.
const most_plain_copies = 1_000_000

// How many starts are drawn for a stock whose back plates can differ.
const drawn_starts = 24

// The most boxes that are also planned apart, since each takes a search of its own.
const most_boxes = 4

spec fn prints_best_choices(plan: Plan, candidates: [List<Candidate>]) -> Bool {
  candidates.size == plan.job.stocks.size and every stock in 0..candidates.size {
    is_best_choice(plan.job.stocks[stock], candidates[stock])
      and choice_is_printed(candidates[stock], plan.layouts, stock, plan.job.stocks[stock])
      and chosen_plates_are_made(candidates[stock], plan.back_plates, stock)
  }
}

// `candidates` has a list for each of the job's stocks, with the fewest layouts first.
pub type Outcome { pub readonly plan: Plan, pub readonly candidates: List<List<Candidate>> }
  claim prints_best_choices(@plan, @candidates)
  claim every layout in @plan.layouts {
    has_no_unwanted_blank(@plan.job.stocks[layout.stock], layout)
  }

// Blanks are filled once everything else is settled, so that they can't sway a choice.
fn Outcome.filled(take plan: Plan, take candidates: List<List<Candidate>>) -> Outcome {
  proved require prints_best_choices(plan, candidates)
  claim result.plan.job == old plan.job and result.candidates == old candidates

  spec unfilled = plan.layouts
  filled = with_blanks_filled(plan)
  prove every stock, terms in filled.job.stocks {
    choice_is_printed(candidates[stock], filled.layouts, stock, terms)
  } by {
    cards_are_ignored(unfilled, filled.layouts, stock, terms)
  }

  Outcome { plan: filled, candidates }
}

// The way that a stock is printed. It has to have some layouts.
pub fn Outcome.chosen(self, stock: Size) -> Candidate {
  @candidates[stock].first_where(one => one.is_chosen)
    else panic("nothing is printed on this stock")
}

// The cards to print on one stock. Each Need's card is an index into `cards` and `copies`.
type Batch {
  stock: Size,
  terms: Stock,
  pricing: Pricing,
  cards: List<Size>,
  copies: List<Int>,
  needs: List<Need>,
  back_cards: List<Size>,  // one of the job's cards for each back that `pricing` has numbered
}
  claim @pricing.quote.stock == @terms

// `listed` has all of the stock's cards, including those that nobody needs. `same_back` is
// from Job.first_with_same_back, and is only read if the stock has separate back plates.
fn Batch.of(job: Job, demand: Demand, stock: Size, listed: [Size], same_back: [Size]) -> Batch {
  terms = job.stocks[stock]
  var cards = List<Size>(), needs = List<Need>()
  for index in listed {
    if demand.needed[index] == 0 { continue }
    needs.push(Need { card: cards.size, count: demand.needed[index].ceil_div(terms.run_step) })
    cards.push(index)
  }

  copies = cards.map(card => Int(job.cards[card].copies))
  firsts = cards.map(card => if terms.back_plate_price is none { 0 } else { same_back[card] })
  var back_cards = firsts.sorted()
  back_cards.dedup()
  backs = firsts.map(first => Size(back_cards.partition_point(other => other < first)))
  Batch { stock, terms, pricing: Pricing(terms, backs), cards, copies, needs, back_cards }
}

// A box is a stock's printed decks that are made in the same number. Returns the batch that each
// would be on a stock of its own, or nothing if they aren't to be planned apart.
fn Batch.boxes(self, job: Job, demand: Demand, same_back: [Size]) -> List<Batch> {
  if @terms.back_plate_price is none { return [] }

  boxes = @cards.group_by(card => demand.needed[card] / job.cards[card].copies)
  if not (2 <= boxes.size <= most_boxes) { return [] }
  boxes.map((_, cards) => Batch.of(job, demand, @stock, cards, same_back))
}

// The cards go in the order of the deck lists, so that the piles of one deck lie together.
fn Batch.in_list_order(self, found: Pattern) -> List<Size?> {
  found.cards.sorted().map(card => some(@cards[card]))
}

// Returns what's in each position of each layout's front, and of each back plate.
fn Batch.arrange(self, way: [Pattern]) -> (List<List<Size?>>, List<List<Size?>>) {
  var fronts = way.map(found => @in_list_order(found)), backs = List<List<Size?>>()
  if @terms.back_plate_price is none { return (fronts, backs) }

  users = List.filled_by(way.size, at => at).group_by(at => way[at].plate)
  for number, plate in sharing.plates_of(way, @pricing.backs) {
    if users[number] is [only] {
      backs.push(fronts[only])
      continue
    }

    backs.push(plate.map(back => some(@back_cards[back])))
    for at in users[number] {
      positions = sharing.placed(way[at].cards, plate, @pricing.backs)
      fronts[at] = positions.map(position => position.map(card => @cards[card]))
    }
  }

  (fronts, backs)
}

// `first_plate` is the index that the first of these back plates will have in the plan.
fn Batch.lay_out(self, way: [Pattern], first_plate: Size) -> (List<Layout>, List<BackPlate>) {
  claim every layout in result.0 { layout.stock == @stock }
  claim layouts_on(result.0, @stock) == way.size
  claim sheets_on(result.0, @stock) == way.sum(found => found.run) * @terms.run_step
  claim printing_on(result.0, @stock, @terms)
    == way.sum(found => quoted_run(@terms, found.run * @terms.run_step))

  (fronts, backs) = @arrange(way)
  layouts = List.filled_by(way.size, at => Layout {
    stock: @stock,
    run: way[at].run * @terms.run_step,
    cards: fronts[at],
    back_plate: @terms.back_plate_price.map(_ => first_plate + way[at].plate),
  })

  plate_count = @pricing.back_plates(way)
  (layouts, List.filled_by(plate_count, at => BackPlate { stock: @stock, backs: backs[at] }))
}

fn Batch.cost_without_savings(self, layout_count: Int, steps: Int) -> Cost {
  plates_cost(@terms, layout_count, layout_count)
    + i128(steps * @terms.run_step) * @terms.sheet_price.units
}

// Splits each card's need among its copies.
fn Batch.shares(self) -> List<Need>? {
  if @copies.sum() > most_plain_copies { return none }

  var shares = List<Need>()
  for card, copies in @copies {
    shares.grow_by(copies, Need { card, count: @needs[card].count.ceil_div(copies) })
  }

  shares
}

// Gives each copy of a card its own position, in order of quantity, as a creator would by hand.
// That wastes nothing when decks fill their sheets, and the search can miss it.
fn Batch.plain_way(self) -> List<Pattern>? {
  Draft(@needs, @pricing.press.fewest_layouts(try @shares())).tidied(@pricing.press)
}

// Each round of a contest gets a third as much work as the searches before it had.
fn Batch.work_per_round(self, effort: Effort) -> Int {
  seeds.size * effort * work_per_effort * budgeted_size(@pricing.press, @needs) / 3
}

// Goes on from the ways that were found without breaks or shared plates. They stay in the running,
// so that a real quote never makes a plan dearer.
fn Batch.with_savings(self, ways: [List<Pattern>], effort: Effort) -> List<List<Pattern>> {
  var starts = ways.map(way => sharing.with_own_plates(way)), rng = random.new(0)
  if @pricing.back_count > 1 {
    shares = @shares() else @needs
    for _ in 0..drawn_starts / 2 {
      starts.push(by_backs(@pricing, shares, edit rng))
      starts.push(by_backs(@pricing, @needs, edit rng))
    }
  }

  work = @work_per_round(effort)
  run_contest(@pricing, @needs, parallel.map(starts, way => @pricing.settled(@needs, way)), work)
}

// Joins the ways that the boxes would get on stocks of their own. To save time, it returns none as
// soon as those are sure to cost at least `to_beat`.
fn Batch.apart(self, boxes: [Batch], effort: Effort, to_beat: Cost) -> List<Pattern>? {
  var costs = boxes.map(box => box.pricing.least_cost(box.needs)), joined = List<Pattern>()
  for at, box in boxes {
    if costs.sum() >= to_beat { return none }

    way = box.pricing.ranked(box.ways_to_print([], effort))[0]
    costs[at] = box.pricing.cost(way)
    first_plate = sharing.plate_count(joined)
    for one in way {
      cards = one.cards.map(card => Size(@cards.partition_point(other => other < box.cards[card])))
      joined.push(Pattern { run: one.run, cards, plate: first_plate + one.plate })
    }
  }

  @pricing.settled(@needs, joined)
}

// A search of all the cards can miss the back plates that suit each box. So a short one starts from
// the boxes apart, and lets them share where that pays. Its ways are added if it does better.
fn Batch.with_boxes_apart(
  self,
  take ways: List<List<Pattern>>,
  boxes: [Batch],
  effort: Effort,
) -> List<List<Pattern>> {
  to_beat = ways.map(way => @pricing.cost(way)).min() else panic("a search always finds a way")
  start = @apart(boxes, effort, to_beat) else return ways
  found = run_contest(@pricing, @needs, [start], @work_per_round(effort) / 8)
  if found.any(way => @pricing.cost(way) < to_beat) { ways.append(found) }
  ways
}

// Returns the best that was found for each number of layouts, with the fewest first. A way with
// more layouts is left out unless it saves something.
fn Batch.ways_to_print(self, boxes: [Batch], effort: Effort) -> List<List<Pattern>> {
  if @needs.is_empty() { return [] }

  searches = parallel.map(seeds, seed => {
    search(
      @pricing.press,
      @needs,
      effort * work_per_effort,
      seed,
      (count, steps) => @cost_without_savings(count, steps),
    )
  })

  var found = searches.flat_map(each_search => each_search)
  if @plain_way() is some(way) { found.push(way) }
  if @terms.has_savings() { found = @with_savings(found, effort) }
  if not boxes.is_empty() { found = @with_boxes_apart(found, boxes, effort) }

  var ways = List<List<Pattern>>(), shown = List<Candidate>()
  found = @pricing.cheapest_of_each_size(found)
  for way in take found {
    candidate = @pricing.candidate(way)
    if not candidate.is_worth_showing(@terms, shown) { continue }
    shown.push(candidate)
    ways.push(way)
  }

  ways
}

// Returns the layouts of the cheapest way, a candidate for each way, and the back plates to make.
fn Batch.choose(
  self,
  ways: [List<Pattern>],
  first_plate: Size,
) -> (List<Layout>, List<Candidate>, List<BackPlate>) {
  claim every layout in result.0 { layout.stock == @stock }
  claim result.1.size == ways.size
  claim is_best_choice(@terms, result.1)
  claim choice_is_printed(result.1, result.0, @stock, @terms)
  claim every plate in result.2 { plate.stock == @stock }
  claim chosen_plates_are_made(result.1, result.2, @stock)

  var candidates = ways.map(way => @pricing.candidate(way))
  chosen = find_best(@terms, candidates) else return ([], [], [])
  candidates[chosen].is_chosen = true
  (layouts, plates) = @lay_out(ways[chosen], first_plate)
  (layouts, candidates, plates)
}

pub fn plan_job(job: Job, effort: Effort) -> Outcome {
  claim succeeds == is_within_limits(job)
  claim if succeeds { result.plan.job == job }

  demand = Demand.of(job)
  cards_by_stock = job.cards_by_stock()
  shares_plates = job.stocks.any(stock => stock.back_plate_price is not none)
  same_back = if shares_plates { job.first_with_same_back() } else { List<Size>() }
  var layouts = List<Layout>(), plates = List<BackPlate>(), candidates = List<List<Candidate>>()
  for stock in 0..job.stocks.size {
    invariant candidates.size == stock
    invariant every layout in layouts { layout.stock < stock }
    invariant every plate in plates { plate.stock < stock }
    invariant every done in 0..stock { chosen_plates_are_made(candidates[done], plates, done) }
    invariant every done in 0..stock { is_best_choice(job.stocks[done], candidates[done]) }
    invariant every done in 0..stock {
      choice_is_printed(candidates[done], layouts, done, job.stocks[done])
    }

    batch = Batch.of(job, demand, stock, cards_by_stock[stock], same_back)
    ways = batch.ways_to_print(batch.boxes(job, demand, same_back), effort)
    (its_layouts, its_candidates, its_plates) = batch.choose(ways, plates.size)

    // One stock's layouts don't count toward another's choice.
    prove every done in 0..stock {
      choice_is_printed(candidates[done], layouts + its_layouts, done, job.stocks[done])
    }

    proof other_stocks_are_ignored(its_candidates, layouts, its_layouts, stock, job.stocks[stock])
    layouts.append(its_layouts)
    plates.append(its_plates)
    candidates.push(its_candidates)
  }

  plan = Plan.checked(job, demand, layouts, plates) catch fault {
    panic("the search broke a rule: {fault.name}")
  }

  Outcome.filled(plan, candidates)
}

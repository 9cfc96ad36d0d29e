// Plans a whole job, one stock at a time.
import parallel
import ./demand { Demand, is_within_limits }
import ./job { Job, Stock }
import ./pattern { Need, Pattern, Press, total_run }
import ./plan { Cost, Layout, Plan, cost_of }
import ./search { search }

// How long to search. The time grows in step with it.
pub type Effort = Int where 1 <= it <= 1_000_000

const steps_per_effort = 40_000

// One search can get stuck, so several run side by side. Their number is fixed, and not the number
// of cores, so that a job gets the same plan on every machine.
const seeds = [0, 1, 2, 3]

// One way to print a stock's cards, which the report compares with the others.
pub data Candidate { layout_count: Int, sheets: Int, is_chosen: Bool }

// `candidates` has a list for each of the job's stocks, with the fewest layouts first.
pub data Outcome { plan: Plan, candidates: List<List<Candidate>> }

// The cards to print on one stock. Each Need's card is an index into `cards`.
type Batch { stock: Size, terms: Stock, press: Press, cards: List<Size>, needs: List<Need> }

fn Batch.of(job: Job, demand: Demand, stock: Size) -> Batch {
  terms = job.stocks[stock]
  var cards = List<Size>(), needs = List<Need>()
  for index, card in job.cards {
    if card.stock != stock or demand.needed[index] == 0 { continue }
    needs.push(Need { card: cards.size, count: demand.needed[index].ceil_div(terms.run_step) })
    cards.push(index)
  }

  minimum_run = terms.minimum_run.ceil_div(terms.run_step)
  press = Press { positions: terms.grid.positions(), minimum_run }
  Batch { stock, terms, press, cards, needs }
}

// The cards go in the order of the deck lists, so that the piles of one deck lie together.
fn Batch.layout(self, found: Pattern) -> Layout {
  cards = found.cards.map(card => @cards[card]).sorted()
  Layout { stock: @stock, run: found.run * @terms.run_step, cards }
}

fn Batch.cost(self, layout_count: Int, steps: Int) -> Cost {
  cost_of(@terms, layout_count, steps * @terms.run_step)
}

// Returns the best that was found for each number of layouts, with the fewest first. A way with
// more layouts is left out unless it saves sheets.
fn Batch.ways_to_print(self, effort: Effort) -> List<List<Pattern>> {
  if @needs.is_empty() { return [] }

  found = parallel.map(seeds, seed => {
    search(@press, @needs, effort * steps_per_effort, seed, (count, steps) => @cost(count, steps))
  })

  var ways = List<List<Pattern>>()
  for way in found
      .flat_map(each_search => each_search)
      .sorted_by(way => (way.size, total_run(way))) {
    if ways.all(earlier => total_run(way) < total_run(earlier)) { ways.push(way) }
  }

  ways
}

pub fn plan_job(job: Job, effort: Effort) -> Outcome {
  claim succeeds == is_within_limits(job)
  claim if succeeds { result.plan.job == job }

  demand = Demand.of(job)
  var layouts = List<Layout>(), candidates = List<List<Candidate>>()
  for stock in 0..job.stocks.size {
    batch = Batch.of(job, demand, stock)
    ways = batch.ways_to_print(effort)

    // A tie goes to the first, which has fewer layouts to sort.
    chosen = ways.find_min_by(way => batch.cost(way.size, total_run(way)))
    if chosen is some(index) {
      layouts.append(ways[index].map(found => batch.layout(found)))
    }

    candidates.push(List.filled_by(ways.size, index => Candidate {
      layout_count: ways[index].size,
      sheets: total_run(ways[index]) * batch.terms.run_step,
      is_chosen: chosen == index,
    }))
  }

  plan = Plan.checked(job, demand, layouts) catch fault {
    panic("the search broke a rule: {fault.name}")
  }

  Outcome { plan, candidates }
}

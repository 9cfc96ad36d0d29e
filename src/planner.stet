// Plans a whole job, one stock at a time.
import ./demand { Demand }
import ./job { Job }
import ./pattern { Need, Pattern, Press }
import ./plan { Layout, Plan }

// The cards to print on one stock. Each Need's card is an index into `cards`.
type Batch { stock: Size, run_step: Int, press: Press, cards: List<Size>, needs: List<Need> }

fn Batch.of(job: Job, demand: Demand, stock: Size) -> Batch {
  terms = job.stocks[stock]
  var cards = List<Size>(), needs = List<Need>()
  for index, card in job.cards {
    if card.stock != stock or demand.needed[index] == 0 { continue }
    needs.push(Need { card: cards.size, count: demand.needed[index].ceil_div(terms.run_step) })
    cards.push(index)
  }

  minimum_run = terms.minimum_run.ceil_div(terms.run_step)
  press = Press { positions: terms.grid.positions(), minimum_run }
  Batch { stock, run_step: terms.run_step, press, cards, needs }
}

// The cards go in the order of the deck lists, so that the piles of one deck lie together.
fn Batch.layout(self, found: Pattern) -> Layout {
  cards = found.cards.map(card => @cards[card]).sorted()
  Layout { stock: @stock, run: found.run * @run_step, cards }
}

pub fn plan_job(job: Job) -> Plan {
  claim if succeeds { result.job == job }

  demand = Demand.of(job)
  var layouts = List<Layout>()
  for stock in 0..job.stocks.size {
    batch = Batch.of(job, demand, stock)
    for found in batch.press.fewest_layouts(batch.needs) { layouts.push(batch.layout(found)) }
  }

  Plan.checked(job, demand, layouts) catch fault { panic("the layouts break a rule: {fault.name}") }
}

// Plans a whole job, one stock at a time.
import ./arrangement { lay_out }
import ./batch { Batch, cards_to_print }
import ./choice {
  Candidate, choice_is_printed, chosen_plates_are_made, find_best, is_best_choice,
  other_stocks_are_ignored,
}
import ./demand { Demand, is_within_limits }
import ./job { Job }
import ./outcome { Outcome }
import ./pattern { Pattern }
import ./plan { BackPlate, Layout, Plan }
import ./ways { Effort, ways_to_print }

// Returns the layouts of the cheapest way, a candidate for each way, and the back plates to make.
fn choose(
  batch: Batch,
  ways: [List<Pattern>],
  first_plate: Size,
) -> (List<Layout>, List<Candidate>, List<BackPlate>) {
  claim every layout in result.0 { layout.stock == batch.stock }
  claim result.1.size == ways.size
  claim is_best_choice(batch.terms, result.1)
  claim choice_is_printed(result.1, result.0, batch.stock, batch.terms)
  claim every plate in result.2 { plate.stock == batch.stock }
  claim chosen_plates_are_made(result.1, result.2, batch.stock)

  var candidates = ways.map(way => batch.pricing.candidate(way))
  chosen = find_best(batch.terms, candidates) else return ([], [], [])
  candidates[chosen].is_chosen = true
  (layouts, plates) = lay_out(batch, ways[chosen], first_plate)
  (layouts, candidates, plates)
}

pub fn plan_job(job: Job, effort: Effort) -> Outcome {
  claim succeeds == is_within_limits(job)
  claim if succeeds { result.plan.job == job }

  demand = Demand.of(job)
  cards_by_stock = cards_to_print(job, demand)
  var layouts = List<Layout>(), plates = List<BackPlate>(), candidates = List<List<Candidate>>()
  for stock in 0..job.stocks.size {
    invariant candidates.size == stock
    invariant every layout in layouts { layout.stock < stock }
    invariant every plate in plates { plate.stock < stock }
    invariant every done in 0..stock { chosen_plates_are_made(candidates[done], plates, done) }
    invariant every done in 0..stock { is_best_choice(job.stocks[done], candidates[done]) }
    invariant every done in 0..stock {
      choice_is_printed(candidates[done], layouts, done, job.stocks[done])
    }

    batch = Batch(stock, job.stocks[stock], cards_by_stock[stock])
    ways = ways_to_print(batch, effort)
    (its_layouts, its_candidates, its_plates) = choose(batch, ways, plates.size)

    // One stock's layouts don't count toward another's choice.
    prove every done in 0..stock {
      choice_is_printed(candidates[done], layouts + its_layouts, done, job.stocks[done])
    }

    proof other_stocks_are_ignored(its_candidates, layouts, its_layouts, stock, job.stocks[stock])
    layouts.append(its_layouts)
    plates.append(its_plates)
    candidates.push(its_candidates)
  }

  plan = Plan.checked(job, demand, layouts, plates) catch fault {
    panic("the search broke a rule: {fault.name}")
  }

  Outcome.filled(plan, candidates)
}

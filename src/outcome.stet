// All that the report shows: a plan, and the ways that were compared on each of its stocks.
import ./choice {
  Candidate, cards_are_ignored, choice_is_printed, chosen_plates_are_made, is_best_choice,
}
import ./filling { has_no_unwanted_blank, with_blanks_filled }
import ./plan { Plan }

pub spec fn prints_best_choices(plan: Plan, candidates: [List<Candidate>]) -> Bool {
  candidates.size == plan.job.stocks.size and every stock in 0..candidates.size {
    is_best_choice(plan.job.stocks[stock], candidates[stock])
      and choice_is_printed(candidates[stock], plan.layouts, stock, plan.job.stocks[stock])
      and chosen_plates_are_made(candidates[stock], plan.back_plates, stock)
  }
}

// `candidates` has a list for each of the job's stocks, with the fewest layouts first.
pub type Outcome { pub readonly plan: Plan, pub readonly candidates: List<List<Candidate>> }
  claim prints_best_choices(@plan, @candidates)
  claim every layout in @plan.layouts {
    has_no_unwanted_blank(@plan.job.stocks[layout.stock], layout)
  }

// Blanks are filled once everything else is settled, so that they can't sway a choice.
pub fn Outcome.filled(take plan: Plan, take candidates: List<List<Candidate>>) -> Outcome {
  proved require prints_best_choices(plan, candidates)
  claim result.plan.job == old plan.job and result.candidates == old candidates

  spec unfilled = plan.layouts
  filled = with_blanks_filled(plan)
  prove every stock, terms in filled.job.stocks {
    choice_is_printed(candidates[stock], filled.layouts, stock, terms)
  } by {
    cards_are_ignored(unfilled, filled.layouts, stock, terms)
  }

  Outcome { plan: filled, candidates }
}

// The way that a stock is printed. It has to have some layouts.
pub fn Outcome.chosen(self, stock: Size) -> Candidate {
  @candidates[stock].first_where(one => one.is_chosen)
    else panic("nothing is printed on this stock")
}

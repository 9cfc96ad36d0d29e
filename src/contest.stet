// Searches from many starts, since which back plates will pay only shows once the cards are well
// shared out. After each round, the better half go on, with twice as long each.
import parallel
import ./pattern { Need, Pattern }
import ./priced_search { improve }
import ./pricing { Pricing }

const entrants_per_round = [32, 16, 8, 4]

// Returns the starts, and the ways that were found from them. Each round takes `work` in all.
pub fn run_contest(
  pricing: Pricing,
  needs: [Need],
  take starts: List<List<Pattern>>,
  work: Int,
) -> List<List<Pattern>> {
  var found = pricing.cheapest_of_each_size(starts)
  for count in entrants_per_round {
    starts = pricing.ranked(starts)
    results = parallel.map(List.filled_by(count, at => at), at => {
      pricing.ranked(improve(pricing, needs, starts[at % starts.size], work / count, count + at))
    })

    starts = results.map(ways => ways[0])
    found = pricing.cheapest_of_each_size(found + results.flat_map(ways => ways))
  }

  found
}

// Draws ways that need few back plates, for the search to start from. It changes a few layouts at a
// time, so it can't redesign a plate that many of them use.
import random { Rng }
import ./pattern { Need, Pattern }
import ./pricing { Pricing }

// Gives each load a position, and each of the rest to the one that then has the most per position.
fn apportion(loads: [Int], positions: Int) -> List<Int> {
  var quotas = List.filled(loads.size, 1)
  for _ in loads.size..positions {
    var busiest = 0
    for at, load in loads {
      if i128(load) * quotas[busiest] > i128(loads[busiest]) * quotas[at] { busiest = at }
    }

    quotas[busiest] += 1
  }

  quotas
}

// Deals each layout its quota from the front of each queue, until they're all empty.
fn deal(queues: [List<Need>], quotas: [Int]) -> List<List<Need>> {
  var layouts = List<List<Need>>()
  for index, queue in queues {
    for at, share in queue {
      layouts.grow_to(at / quotas[index] + 1, [])
      layouts[at / quotas[index]].push(share)
    }
  }

  layouts
}

fn layout_for(pricing: Pricing, shares: [Need], plate: Size) -> Pattern {
  run = pricing.lengthened(shares.map(share => share.count).max() else panic("it has no cards"))
  Pattern { run, cards: shares.map(share => share.card), plate }
}

// Splits the backs into groups at random, and gives each group a plate. Each share gets a position.
pub fn by_backs(pricing: Pricing, shares: [Need], edit rng: Rng) -> List<Pattern> {
  positions = pricing.press.positions
  queues = shares
    .sorted_by(share => -share.count)
    .group_by(share => pricing.back_ranks[share.card])
    .values()
  group_count = 1 << rng.below(5)
  (goes_by_quantity, pools_remnants) = (rng.chance(0.5), rng.chance(0.5))

  var way = List<Pattern>(), remnants = List<Need>(), plate: Size = 0
  for _, group in queues.group_by(_ => rng.below(group_count)) {
    for together in group.chunks(positions) {
      loads = together.map(queue => if goes_by_quantity {
        queue.sum(share => share.count)
      } else {
        queue.size
      })

      for dealt in deal(together, apportion(loads, positions)) {
        if pools_remnants and dealt.size < positions {
          remnants.extend(dealt)
        } else {
          way.push(layout_for(pricing, dealt, plate))
        }
      }

      plate += 1
    }
  }

  remnants.sort_by(share => -share.count)
  for dealt in remnants.chunks(positions) {
    way.push(layout_for(pricing, dealt, plate))
    plate += 1
  }

  way
}

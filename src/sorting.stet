// Says where each card is once the sheets are cut. Cutting a layout's stack leaves a pile for each
// position, which is named by its place on the front, as in B3.
import ./plan { Plan }
import ./sheet { Side, row_name }

// Lists each card's piles, as in "A8-A9, B1". A range never goes past the end of a row.
pub fn piles_by_card(front: Side) -> Map<Size, Text> {
  var piles = Map<Size, Text>()
  for index, row in front {
    letter = row_name(index)
    var last = 0
    for alike in row.chunks_by(position => position) {
      first = last + 1
      last += alike.size
      card = alike[0] else continue
      edit names = piles.get_or_insert(card, "")
      if not names.is_empty() { names.add(", ") }
      names.add(if first == last { "{letter}{first}" } else { "{letter}{first}-{letter}{last}" })
    }
  }

  piles
}

// For each of the job's cards, lists its piles in each layout that has it.
pub fn sources(plan: Plan) -> List<List<Text>> {
  var found = List.filled(plan.job.cards.size, List<Text>())
  for index in 0..plan.layouts.size {
    for card, piles in piles_by_card(plan.sides(index).0) {
      found[card].push("layout {index + 1}: {piles}")
    }
  }

  found
}

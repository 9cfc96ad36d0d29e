// Turns the way that was chosen for a stock into the plan's layouts and back plates, by giving each
// card and each back its position.
import ./batch { Batch }
import ./choice { layouts_on, printing_on, sheets_on }
import ./pattern { Pattern }
import ./plan { BackPlate, Layout }
import ./quote { quoted_run }
import ./sharing

// The cards go in the order of the deck lists, so that the piles of one deck lie together.
fn in_list_order(batch: Batch, found: Pattern) -> List<Size?> {
  found.cards.sorted().map(card => some(batch.cards[card].index))
}

// For each back's rank, gives one of the job's cards that has that back.
fn sample_of_each_back(batch: Batch) -> List<Size?> {
  var samples = List<Size?>.filled(batch.pricing.back_count, none)
  for card, rank in batch.pricing.back_ranks { samples[rank] = batch.cards[card].index }
  samples
}

// Returns what's in each position of each layout's front, and of each back plate.
fn arrange(batch: Batch, way: [Pattern]) -> (List<List<Size?>>, List<List<Size?>>) {
  var fronts = way.map(found => in_list_order(batch, found)), plates = List<List<Size?>>()
  if batch.terms.back_plate_price is none { return (fronts, plates) }

  samples = sample_of_each_back(batch)
  users = List.filled_by(way.size, at => at).group_by(at => way[at].plate)
  for number, plate in sharing.plates_of(way, batch.pricing.back_ranks) {
    if users[number] is [only] {
      plates.push(fronts[only])
      continue
    }

    plates.push(plate.map(rank => samples[rank]))
    for at in users[number] {
      positions = sharing.placed(way[at].cards, plate, batch.pricing.back_ranks)
      fronts[at] = positions.map(position => position.map(card => batch.cards[card].index))
    }
  }

  (fronts, plates)
}

// `first_plate` is the index that the first of these back plates will have in the plan.
pub fn lay_out(batch: Batch, way: [Pattern], first_plate: Size) -> (List<Layout>, List<BackPlate>) {
  claim every layout in result.0 { layout.stock == batch.stock }
  claim layouts_on(result.0, batch.stock) == way.size
  claim sheets_on(result.0, batch.stock) == way.sum(found => found.run) * batch.terms.run_step
  claim printing_on(result.0, batch.stock, batch.terms)
    == way.sum(found => quoted_run(batch.terms, found.run * batch.terms.run_step))

  (fronts, plates) = arrange(batch, way)
  layouts = List.filled_by(way.size, at => Layout {
    stock: batch.stock,
    run: way[at].run * batch.terms.run_step,
    cards: fronts[at],
    back_plate: batch.terms.back_plate_price.map(_ => first_plate + way[at].plate),
  })

  plate_count = batch.pricing.back_plates(way)
  (
    layouts,
    List.filled_by(plate_count, at => BackPlate { stock: batch.stock, sample_cards: plates[at] }),
  )
}

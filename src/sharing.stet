// Shares back plates among one stock's layouts.
//
// Throughout, a back goes by its rank, and `back_ranks` has that for each card. A plate is the
// sorted list of its backs, which is the order that they lie in when it's shared.
import ./backs { BackRank }
import ./pattern { Pattern }

// Holds each back as many times as either plate does.
fn union(one: [BackRank], other: [BackRank]) -> List<BackRank> {
  var both = List<BackRank>(), at = 0
  for back in one {
    while at < other.size and other[at] < back {
      both.push(other[at])
      at += 1
    }

    if other.get(at) == back { at += 1 }
    both.push(back)
  }

  both.extend(other[at..])
  both
}

pub fn plate_count(way: [Pattern]) -> Size { way.map(one => one.plate + 1).max() else 0 }

// What each plate has to hold, to serve all of its layouts.
pub fn plates_of(way: [Pattern], back_ranks: [BackRank]) -> List<List<BackRank>> {
  var plates = List.filled(plate_count(way), List<BackRank>())
  for one in way {
    plates[one.plate] = union(plates[one.plate], one.cards.map(card => back_ranks[card]).sorted())
  }

  plates
}

// A plate, with a bit of `marks` set for each back and for each repeat of one. Bits may coincide.
type Marked { ranks: List<BackRank>, marks: [u64; 4] }

fn Marked.new(take ranks: List<BackRank>) -> Marked {
  var marks = [u64(0); 4]
  for alike in ranks.chunks_by(back => back) {
    for repeat, back in alike {
      mark = (back + 37 * repeat) % 256
      marks[mark / 64] |= u64(1) << (mark % 64)
    }
  }

  Marked { ranks, marks }
}

// The plates so far. `holders` has those that hold each back.
type Shelf { positions: Int, plates: List<Marked> = [], holders: Map<BackRank, List<Size>> = Map() }

// Each mark that the plate lacks stands for a back that it lacks, which rules out most plates
// without a look at their backs.
fn Shelf.has_room(self, plate: Size, wanted: Marked) -> Bool {
  held = @plates[plate]
  var least = held.ranks.size
  for at, marks in held.marks { least += (wanted.marks[at] & ~marks).count_ones() }
  least <= @positions and union(held.ranks, wanted.ranks).size <= @positions
}

// Trying every plate would take too long in a large job. None is emptier than `wanted`, so one that
// lacks too many of its backs has no room for them, and only holders of the rarest need trying.
fn Shelf.find_room(self, wanted: Marked) -> Size? {
  // A full plate only fits on one that's the same.
  if wanted.ranks.size == @positions { return none }

  var lacking = 0, tried = Set<Size>()
  for back in wanted.ranks.sorted_by(back => @holders.get(back)?.size else 0) {
    if not tried.has(back)
        and @holders.get(back) is some(holders)
        and holders.last_where(plate => @has_room(plate, wanted)) is some(found) {
      return found
    }

    tried.add(back)
    lacking += 1
    if wanted.ranks.size + lacking > @positions { return none }
  }

  for plate in reverse 0..@plates.size {
    if @has_room(plate, wanted) { return plate }
  }

  none
}

// Returns the plate that now holds these backs. The fullest have to be added first, and none twice.
fn Shelf.add(edit self, wanted: [BackRank]) -> Size {
  plate = @find_room(Marked(wanted)) else @plates.size
  @plates.grow_to(plate + 1, Marked([]))
  for alike in wanted.chunks_by(back => back) {
    if not @plates[plate].ranks.has(alike[0]) { @holders.get_or_insert(alike[0], []).push(plate) }
  }

  @plates[plate] = Marked(union(@plates[plate].ranks, wanted))
  plate
}

pub fn with_own_plates(way: [Pattern]) -> List<Pattern> {
  List.filled_by(way.size, plate => Pattern { ..way[plate], plate })
}

// Merges plates until no two would fit on one, and numbers them in order of first use. One pass is
// enough, since a plate is only begun if no other has room, and plates only get fuller.
pub fn with_merged_plates(
  take way: List<Pattern>,
  back_ranks: [BackRank],
  positions: Int,
) -> List<Pattern> {
  plates = plates_of(way, back_ranks)
  var shelf = Shelf { positions }, merged = Map<List<BackRank>, Size>()
  for plate in plates.sorted_by(plate => -plate.size) {
    if not merged.has(plate) { merged[plate] = shelf.add(plate) }
  }

  var numbers = Map<Size, Size>()
  for edit one in way {
    one.plate = numbers.get_or_insert(merged[plates[one.plate]], numbers.size)
  }

  way
}

// Gives the cards the first positions that have their backs, in card order.
pub fn placed(cards: [Size], plate: [BackRank], back_ranks: [BackRank]) -> List<Size?> {
  var positions = List<Size?>()
  for card in cards.sorted_by(card => (back_ranks[card], card)) {
    while plate[positions.size] != back_ranks[card] { positions.push(none) }
    positions.push(card)
  }

  positions
}

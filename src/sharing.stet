// Shares back plates among one stock's layouts.
//
// Throughout, `backs` has the number of each card's back. A plate is the sorted list of its backs,
// which is the order that they lie in when it's shared.
import ./pattern { Pattern }

// Holds each back as many times as either plate does.
fn union(one: [Size], other: [Size]) -> List<Size> {
  var both = List<Size>(), at = 0
  for back in one {
    while at < other.size and other[at] < back {
      both.push(other[at])
      at += 1
    }

    if other.get(at) == back { at += 1 }
    both.push(back)
  }

  both.extend(other[at..])
  both
}

pub fn plate_count(way: [Pattern]) -> Size { way.map(one => one.plate + 1).max() else 0 }

// What each plate has to hold, to serve all of its layouts.
pub fn plates_of(way: [Pattern], backs: [Size]) -> List<List<Size>> {
  var plates = List.filled(plate_count(way), List<Size>())
  for one in way {
    plates[one.plate] = union(plates[one.plate], one.cards.map(card => backs[card]).sorted())
  }

  plates
}

// The plates so far. `holders` has those that hold each back.
type Shelf { positions: Int, plates: List<List<Size>> = [], holders: Map<Size, List<Size>> = Map() }

fn Shelf.has_room(self, plate: Size, wanted: [Size]) -> Bool {
  union(@plates[plate], wanted).size <= @positions
}

// Trying every plate would take too long in a large job. None is emptier than `wanted`, so one that
// lacks too many of its backs has no room for them, and only holders of the rarest need trying.
fn Shelf.find_room(self, wanted: [Size]) -> Size? {
  var lacking = 0, tried = Set<Size>()
  for back in wanted.sorted_by(back => @holders.get(back)?.size else 0) {
    if not tried.has(back)
        and @holders.get(back) is some(holders)
        and holders.last_where(plate => @has_room(plate, wanted)) is some(found) {
      return found
    }

    tried.add(back)
    lacking += 1
    if wanted.size + lacking > @positions { return none }
  }

  for plate in reverse 0..@plates.size {
    if @has_room(plate, wanted) { return plate }
  }

  none
}

// Returns the plate that now holds these backs. The fullest have to be added first.
fn Shelf.add(edit self, wanted: [Size]) -> Size {
  plate = @find_room(wanted) else @plates.size
  @plates.grow_to(plate + 1, [])
  for alike in wanted.chunks_by(back => back) {
    if not @plates[plate].has(alike[0]) { @holders.get_or_insert(alike[0], []).push(plate) }
  }

  @plates[plate] = union(@plates[plate], wanted)
  plate
}

pub fn with_own_plates(way: [Pattern]) -> List<Pattern> {
  List.filled_by(way.size, plate => Pattern { ..way[plate], plate })
}

// Merges plates until no two would fit on one, and numbers them in order of first use. One pass is
// enough, since a plate is only begun if no other has room, and plates only get fuller.
pub fn with_merged_plates(take way: List<Pattern>, backs: [Size], positions: Int) -> List<Pattern> {
  plates = plates_of(way, backs)
  var shelf = Shelf { positions }, merged = Map<List<Size>, Size>()
  for plate in plates.sorted_by(plate => -plate.size) {
    if not merged.has(plate) { merged[plate] = shelf.add(plate) }
  }

  var numbers = Map<Size, Size>()
  for edit one in way {
    one.plate = numbers.get_or_insert(merged[plates[one.plate]], numbers.size)
  }

  way
}

// Gives the cards the first positions that have their backs, in card order.
pub fn placed(cards: [Size], plate: [Size], backs: [Size]) -> List<Size?> {
  var positions = List<Size?>()
  for card in cards.sorted_by(card => (backs[card], card)) {
    while plate[positions.size] != backs[card] { positions.push(none) }
    positions.push(card)
  }

  positions
}

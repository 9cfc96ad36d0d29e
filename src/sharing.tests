// Each card's back has the card's own number.
const own: List<Size> = [0, 1, 2, 3, 4, 5]

fn merged(layouts: [List<Size>], positions: Int) -> List<Pattern> {
  way = layouts.map(cards => Pattern { run: 1, cards })
  with_merged_plates(with_own_plates(way), own, positions)
}

test "a plate holds each back as many times as any one of its layouts needs" {
  way = merged([[2], [1, 0, 0], [3, 3, 3, 3, 3], [0, 1, 1]], 5)
  expect way.map(one => one.plate) == [0, 0, 1, 0]
  expect plates_of(way, own) == [[0, 0, 1, 1, 2], [3, 3, 3, 3, 3]]
}

test "backs whose marks coincide are still told apart" {
  back_ranks: List<Size> = [0, 256, 512]
  expect back_ranks.all(back => Marked([back]).marks == Marked([0]).marks)
  layouts: List<List<Size>> = [[0, 0], [1, 1], [2]]
  way = with_own_plates(layouts.map(cards => Pattern { run: 1, cards }))
  expect with_merged_plates(way, back_ranks, 3).map(one => one.plate) == [0, 1, 1]
}

test "cards take the first positions that have their backs" {
  expect placed([2, 0, 1], [0, 0, 0, 1, 1], [1, 0, 0]) == [1, 2, none, 0]
}

type Back = Int where 0 <= it <= 5
type Cards = List<Back> where 1 <= it.size <= 5

test "every plate fits the sheet, and no two would fit on one" (layouts: List<Cards>) {
  way = merged(layouts.map(cards => cards.map(card => Size(card))), 5)
  for one in way {
    for other in way {
      served = way.filter(layout => layout.plate == one.plate or layout.plate == other.plate)
      needed =
        own.sum(back => served.map(layout => layout.cards.count(card => card == back)).max() else 0)
      expect (needed <= 5) == (one.plate == other.plate)
    }
  }
}

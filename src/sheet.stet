// The geometry of a sheet: where its positions are, and where they go when it's turned over.

pub const max_extent = 50

pub type Extent = Int where 1 <= it <= max_extent
pub data Grid { columns: Extent, rows: Extent }

// How the printer turns a sheet over to print its back. Turning it left to right is like turning
// the page of a book.
pub table Turn | word: Str {
  left_right   | "left-right"
  top_bottom   | "top-bottom"
}

// One side of a sheet, as seen by someone who is looking at that side. It's a list of rows from the
// top, and each position holds the index of a card, or none if it's blank.
pub type Side = List<List<Size?>>

pub fn Grid.positions(self) -> Int { @columns * @rows }

pub spec fn Grid.has_shape(self, side: [List<Size?>]) -> Bool {
  side.size == @rows and every row in side { row.size == @columns }
}

// The distance from the middle of the sheet to the middle of a row or a column, in half cards.
spec fn offset(index: Int, extent: Int) -> Int { 2 * index + 1 - extent }

// Whether a position on the front and one on the back are the same piece of paper. Turning a sheet
// spins it about a line through its middle, which negates the distance from that line.
pub spec fn Grid.is_same_paper(
  self,
  turn: Turn,
  front_row: Int,
  front_column: Int,
  back_row: Int,
  back_column: Int,
) -> Bool {
  front_x = offset(front_column, @columns)
  front_y = offset(front_row, @rows)
  back_x = offset(back_column, @columns)
  back_y = offset(back_row, @rows)
  match turn {
    :left_right => back_x == -front_x and back_y == front_y
    :top_bottom => back_x == front_x and back_y == -front_y
  }
}

pub fn card_at(cards: [Size?], position: Int) -> Size? {
  // The claims on both sides of a sheet rest on these.
  claim if cards.get(position) is some(listed) { result == listed }
  claim if cards.get(position) is none { result is none }

  if 0 <= position < cards.size { cards[position] } else { none }
}

// Lays the cards out in reading order, and leaves the last positions blank.
pub fn Grid.front(self, cards: [Size?]) -> Side {
  claim @has_shape(result)
  claim every row in 0..@rows {
    every column in 0..@columns {
      result[row][column] == card_at(cards, row * @columns + column)
    }
  }

  List.filled_by(@rows, row => List.filled_by(@columns, column => {
    card_at(cards, row * @columns + column)
  }))
}

// Returns the card whose back has to be printed in each position of the other side.
pub fn Grid.back(self, turn: Turn, front: [List<Size?>]) -> Side {
  proved require @has_shape(front)
  claim @has_shape(result)

  // Each back lands behind its own front, and a blank behind a blank.
  claim every row in 0..@rows, column in 0..@columns, back_row in 0..@rows, back_column in 0..@columns {
    if @is_same_paper(turn, row, column, back_row, back_column) {
      result[back_row][back_column] == front[row][column]
    }
  }

  match turn {
    :left_right => front.map(row => row.reversed())
    :top_bottom => front.reversed()
  }
}

// Rows are lettered from A to Z, and then from AA.
pub fn row_name(row: Int) -> Text {
  letter = "{Char(u8(Int('A') + row % 26))}"
  if row < 26 { letter } else { row_name(row / 26 - 1) + letter }
}

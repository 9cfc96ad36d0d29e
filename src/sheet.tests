const three_by_two = Grid { columns: 3, rows: 2 }

test "the front is filled in reading order" {
  expect three_by_two.front([7, 7, 8, 9]) == [[7, 7, 8], [9, none, none]]
}

test "turning left to right mirrors each row, blanks included" {
  front = three_by_two.front([0, 1, 2, 3])
  expect three_by_two.back(:left_right, front) == [[2, 1, 0], [none, none, 3]]
}

test "turning top to bottom puts the last row first" {
  front = three_by_two.front([0, 1, 2, 3])
  expect three_by_two.back(:top_bottom, front) == [[3, none, none], [0, 1, 2]]
}

test "turning a sheet twice brings its front back" (grid: Grid, turn: Turn, cards: List<Size?>) {
  front = grid.front(cards)
  expect grid.back(turn, grid.back(turn, front)) == front
}

expect [0, 25, 26, 49].map(row => row_name(row)) == ["A", "Z", "AA", "AX"]

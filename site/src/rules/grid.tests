test "a cell's center is in that cell" (cell: Cell) { expect cell_at(center(cell)) == cell }

test "a point past an edge belongs to the nearest cell" {
  expect cell_at(vec2(-5, -5)) == 0
  expect cell_at(size + 5) == cell_count - 1
}

test "the end of one row doesn't touch the start of the next" {
  expect right(columns - 1) == columns - 1 and left(columns) == columns
  expect not are_touching(columns - 1, columns)
  expect are_touching(1, columns)
}

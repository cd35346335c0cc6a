test "a cell can't give more than it has, or take more than it has room for" {
  var sand = Sand.flat()
  for from in 1..=3 { sand.move(from, 0, 5000) }
  expect sand.heights[..4] == [12_000, 0, 0, 4000]
}

test "a shape is built from the first cells that have sand to spare" {
  var wanted = List<Height>.filled(cell_count, level)
  wanted[5] = level + 900
  wanted[7] = level - 600
  wanted[9] = level - 600
  expect Sand.shaped(wanted).heights[5..10] == [4900, 4000, 3400, 4000, 3700]
}

test "the deep water's floor evenly makes up the sand that a new shape has over, or lacks" {
  change = each(0, 24, -24)
  var sand = Sand.flat(), wanted = List<Height>.filled(cell_count, level)
  wanted[..grid.columns].fill(level + 10 * change)
  sand.reshape(wanted)
  expect sand.heights[..deep_water] == wanted[..deep_water]
  expect sand.heights[deep_water..].all(height => height == level - 10 * change / 24)
}

test "a shape that needs more sand than there is gets none in its last rows" {
  var sand = Sand.flat()
  sand.reshape(List<Height>.filled(cell_count, 2 * level))
  expect sand.heights[..cell_count / 2].all(height => height == 2 * level)
  expect sand.heights[cell_count / 2..].all(height => height == 0)
}

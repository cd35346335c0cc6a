import ./beaches { at, sand_of, straight_coast }

// Returns how many strides it took to reach the sea.
fn cross(start: Cell, land: Coast, edit beach: Sand, wish: fn(Cell) -> Cell) -> Int {
  var journey = Journey(start, land), strides = 0
  while not land.is_sea(journey.cell) {
    journey.stride(wish(journey.cell), land, edit beach)
    strides += 1
  }

  strides
}

test "on flat sand, a hatchling goes where it wishes at a cell a stride" {
  land = straight_coast((_, _) => false)
  var beach = Sand.flat(), journey = Journey(at(20, 80), land)
  journey.stride(at(21, 79), land, edit beach)
  expect journey.cell == at(21, 79)
  expect cross(at(20, 80), land, edit beach, grid.below) == 20
}

test "the highest wall holds a hatchling up, and is worn down" {
  var beach = sand_of((_, row) => if 90 <= row < 93 { sand.max_height } else { sand.level })
  strides = cross(at(20, 80), straight_coast((_, _) => false), edit beach, grid.below)
  expect 100 < strides < 250
  expect beach.heights[at(20, 90)] < sand.max_height - 1500
  expect beach.heights[at(22, 90)] == sand.max_height
}

test "a file of hatchlings turns the deepest pit into a ramp" {
  land = straight_coast((_, _) => false)
  var beach = sand_of((_, row) => if 70 <= row < 85 { 0 } else { sand.level })
  on_flat_sand = 28
  expect cross(at(20, 72), land, edit beach, grid.below) > 3 * on_flat_sand
  for _ in 0..200 { _ = cross(at(20, 72), land, edit beach, grid.below) }
  for row in 72..99 { expect beach.rise(at(20, row), at(20, row + 1)) <= max_climb }
}

test "a hatchling that only wants to go inland still gets round a log to the sea" {
  land = straight_coast((column, row) => row == 90 and 10 <= column <= 30)
  var beach = Sand.flat()
  expect cross(at(20, 85), land, edit beach, grid.above) < 4000
}

test "a hatchling gets through a wall that's rebuilt before every stride" {
  land = straight_coast((_, _) => false)
  var beach = Sand.flat(), journey = Journey(at(20, 98), land)
  for quarry in 0..5000 {
    if journey.cell != at(20, 98) { break }
    beach.move(at(20, 98), at(20, 99), sand.max_height)
    beach.move(quarry, at(20, 99), sand.max_height)
    journey.stride(at(20, 99), land, edit beach)
  }

  expect journey.cell == at(20, 99)
}

import shading { vec2 }
import ../rules/beaches { at, sand_of }

test "a belly leaves a groove with a bank on either side" {
  var beach = Sand.flat()
  wear(edit beach, at(20, 50), vec2(0, 1))
  expect beach.heights[at(19, 50)..=at(21, 50)] == [4100, 3800, 4100]
}

test "heavy traffic digs down to the floor, and doesn't fill the groove next door" {
  var beach = sand_of((column, _) => if column == 21 { 3700 } else { sand.level })
  for _ in 0..1000 { wear(edit beach, at(20, 50), vec2(0, 1)) }
  expect groove_floor <= beach.heights[at(20, 50)] < groove_floor + 300
  expect beach.heights[at(21, 50)] == 3700
}

test "a tower slumps in still air, but a groove lasts until there's a breeze" {
  var beach = sand_of((column, row) => {
    if (column, row) == (50, 50) { 9000 } else if column == 20 { 3500 } else { sand.level }
  })

  untouched = Sand.flat()
  for tick in 0..300 { settle(edit beach, untouched, Damp(), false, tick) }
  expect beach.heights[at(50, 50)] < 6000
  expect beach.heights[at(20, 50)] == 3500

  for tick in 0..300 { settle(edit beach, untouched, Damp(), true, tick) }
  expect beach.heights[at(20, 50)] > groove_level
}

test "a breeze neither fills a damp groove nor lowers a damp bank, but a damp tower slumps" {
  before = sand_of((column, row) => match column {
    20 | 60 => 3500
    30 => 4500
    else => if (column, row) == (50, 50) { 9000 } else { sand.level }
  })

  // These stop short of the shore, where the sea floor slumps.
  strips = List.filled_by(160, k => at(20 + k % 2 * 10, k / 2))
  var beach = copy before, damp = Damp()
  damp.dampen(strips + [at(50, 50)])
  untouched = Sand.flat()
  for tick in 0..360 { settle(edit beach, untouched, damp, true, tick) }
  for cell in strips { expect beach.heights[cell] == before.heights[cell] }
  expect beach.heights[at(50, 50)] < 6000
  expect beach.heights[at(60, 50)] > groove_level
}

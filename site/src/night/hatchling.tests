import ../rules/beaches { at, sand_of, straight_coast }
import ../rules/water { Crest, Water }

data Arrival { column: Int, ticks: Int }

fn alone_in(start: Cell) -> List<Size> {
  List<Size>.filled_by(grid.cell_count, cell => if cell == start { 1 } else { 0 })
}

// Sends one hatchling down the beach alone, from row 40. A backwash fills any groove first.
fn cross(column: Int, take beach: Sand, seed: Int, is_backwash: Bool = false) -> Arrival {
  land = straight_coast((_, _) => false)
  var flood = Water(land), rng = random.new(seed), crowd = alone_in(at(column, 40))
  if is_backwash {
    crest = Crest { edges: List.filled(grid.columns, 100 * water.swash_slope), reach: 100 }
    for _ in 0..70 { flood.advance(crest, land, beach) }
  }

  bearings = List.filled(grid.cell_count, vec2(0, 1))
  var turtle = Hatchling(1, at(column, 40), land, edit rng), ticks = 0
  turtle.heading = vec2(0, 1)
  while not land.is_sea(turtle.journey.cell) {
    turtle.step(
      Surroundings { land, bearings, flood, is_backwash },
      edit beach,
      edit crowd,
      edit rng,
    )
    expect grid.cell_at(turtle.to) == turtle.journey.cell
    ticks += 1
  }

  Arrival { column: turtle.journey.cell % grid.columns, ticks }
}

test "hatchlings follow a groove that slants away from their bearing" {
  grooved = sand_of((column, row) => if (column - 80 - row / 2).abs() <= 1 { 3300 } else { 4000 })
  seed = each(0..5)
  expect (cross(100, grooved, seed).column - 130).abs() <= 2
  expect (cross(100, Sand.flat(), seed).column - 130).abs() > 5
}

test "the backwash carries a hatchling home in less than half the time" {
  channel = sand_of((column, _) => if (column - 100).abs() <= 2 { 3300 } else { 4000 })
  expect cross(100, channel, 1, is_backwash: true).ticks * 2 < cross(100, channel, 1).ticks
}

test "a hatchling lingers in a hollow" {
  hollow = sand_of((_, row) => 4000 - max(0, 1800 - 150 * (row - 70).abs()))
  expect cross(100, hollow, 1).ticks > cross(100, Sand.flat(), 1).ticks + 60
}

test "a hatchling that pushes against the edge of the beach is still drawn in its cell" {
  (start, bearing) =
    each((at(1, 40), vec2(-1, 0)), (at(446, 40), vec2(1, 0)), (at(100, 1), vec2(0, -1)))
  land = straight_coast((_, _) => false)
  (flood, bearings) = (Water(land), List.filled(grid.cell_count, bearing))
  around = Surroundings { land, bearings, flood, is_backwash: false }
  var beach = Sand.flat(), rng = random.new(1), crowd = alone_in(start)
  var turtle = Hatchling(1, start, land, edit rng)
  for _ in 0..600 {
    before = turtle.position()
    turtle.step(around, edit beach, edit crowd, edit rng)
    expect grid.are_touching(grid.cell_at(turtle.position()), turtle.journey.cell)
    expect (turtle.position() - grid.center(turtle.journey.cell)).length() < 2.2
    expect (turtle.position() - before).length() < 1
  }
}

import ../rules/beaches { at, straight_coast }

// The tick and the cell at which each hatchling comes out.
fn hatchings(take nest: Nest, land: Coast) -> List<(Int, Cell)> {
  var rng = random.new(1), found = List<(Int, Cell)>()
  for tick in 0..125 * ticks_per_second {
    if nest.eggs > 0 and nest.step(land, edit rng) is some(cell) { found.push((tick, cell)) }
  }

  found
}

test "a nest waits for its time, then pours, and is empty within a minute" {
  nest = Nest { center: vec2(50, 50), radius: 4, eggs: 900, age: -100 }
  out = hatchings(nest, straight_coast((_, _) => false))
  expect out.size == 900 and out[0].0 == 99 and out[500].0 == 599
  expect 20 * ticks_per_second < out[899].0 < 60 * ticks_per_second
  for (_, cell) in out { expect (grid.center(cell) - nest.center).length() < 4.8 }
}

test "a nest that's nearly all under driftwood still empties" {
  land = straight_coast((column, _) => column != 50)
  nest = Nest { center: vec2(50.5, 50.5), radius: 40, eggs: 950, age: -18 * ticks_per_second }
  out = hatchings(nest, land)
  expect out.size == 950 and out[949].1 == at(50, 50)
  for (_, cell) in out { expect land.is_open(cell) }
}

import ./beaches { at, sand_of, shore_row, straight_coast }
import ./light { Light, full_glow }

const groove = sand.level - 500

// A wave whose swash covers the ten rows above the shore, after it has run for `ticks`.
fn wave_over(beach: Sand, land: Coast = straight_coast((_, _) => false), ticks: Int = 60) -> Water {
  crest = Crest { edges: List.filled(columns, (shore_row - 11) * swash_slope), reach: 100 }
  var flood = Water(land)
  for _ in 0..ticks { flood.advance(crest, land, beach) }
  flood
}

// A trunk from the shore, with one branch that joins it and one that stops a cell short.
fn tree(column: Int, row: Int) -> sand.Height {
  is_trunk = column == 20 and row >= 60
  is_branch = row == 70 and 10 <= column <= 30 and column != 21
  if is_trunk or is_branch { groove } else { sand.level }
}

test "a wave covers flat sand only as far as its swash" {
  flood = wave_over(Sand.flat())
  expect flood.is_wet(at(20, 90)) and not flood.is_wet(at(20, 89))
}

test "a wave runs up the grooves that are joined to it, and no others" {
  flood = wave_over(sand_of(tree))
  expect flood.is_wet(at(20, 60)) and flood.is_wet(at(10, 70))
  expect not flood.is_wet(at(22, 70)) and not flood.is_wet(at(19, 69))
  expect flood.downstream(at(10, 70)) == at(11, 70)
}

test "a wave runs a cell a tick, whichever way it's going" {
  flood = wave_over(
    sand_of((column, row) => if row == 70 { groove } else { tree(column, row) }),
    ticks: 33,
  )
  expect flood.is_wet(at(17, 70)) and not flood.is_wet(at(16, 70))
  expect flood.is_wet(at(23, 70)) and not flood.is_wet(at(24, 70))
}

test "driftwood across a groove stops the water" {
  flood = wave_over(sand_of(tree), land: straight_coast((column, row) => (column, row) == (20, 80)))
  expect flood.is_wet(at(20, 81)) and not flood.is_wet(at(20, 80)) and not flood.is_wet(at(20, 79))
}

test "the twigs drain first and the sea never does, and the light lingers only where water ran" {
  var flood = wave_over(sand_of(tree)), glow = Light()
  glow.follow(flood)
  flood.retreat_to(20)
  expect flood.is_wet(at(20, 80)) and not flood.is_wet(at(20, 79))

  flood.retreat_to(0)
  for _ in 0..10 { glow.follow(flood) }
  expect glow.glows[at(20, shore_row)] == full_glow
  expect glow.glows[at(10, 70)] == full_glow - 10
  expect glow.glows[at(22, 70)] == 0
}

test "water gives way to a heap of a cell and a half, and not to a lower one" {
  height = each(5499, 5500)
  var flood = wave_over(sand_of(tree))
  flood.give_way_to(sand_of((column, row) => if row == 80 { height } else { tree(column, row) }))
  expect flood.is_wet(at(20, 81))
  for place in [at(20, 80), at(20, 79), at(10, 70)] {
    expect flood.is_wet(place) == (height == 5499)
  }
}

// Two trunks from the shore, with a rung between them on every tenth row.
fn ladder(column: Int, row: Int) -> sand.Height {
  is_dug = column == 20 or column == 30 or (row % 10 == 0 and 20 < column < 30)
  if is_dug and row >= 60 { groove } else { sand.level }
}

test "water behind a dam turns to the quickest way round, and the rest keeps its way" {
  before = wave_over(sand_of(ladder), ticks: 45)
  var flood = copy before
  flood.give_way_to(sand_of((column, row) => if (column, row) == (20, 75) {
    6000
  } else {
    ladder(column, row)
  }))

  expect flood.downstream(at(20, 74)) == at(20, 73) and flood.downstream(at(20, 70)) == at(21, 70)
  expect flood.arrivals[at(20, 74)] == 44 and flood.arrivals[at(20, 60)] == 50
  expect flood.clock == 50
  expect flood.arrivals[at(0, 76)..] == before.arrivals[at(0, 76)..]
}

import ../rules/beaches { at, sand_of, straight_coast }
import ../rules/coast { Ground }
import ../rules/light
import ../rules/sheen { Sheen, full_cover }
import ./helpers { drag, run_until }
import ./world { World }

// The seconds at which great waves begin, in the first three minutes.
fn great_waves(lull: Lull) -> List<Int> {
  var tide = Tide { lull }, seconds = List<Int>()
  for tick in 1..=180 * ticks_per_second {
    tide.step()
    if tide.phase == :swelling and tide.age == 0 { seconds.push(tick / ticks_per_second) }
  }

  seconds
}

test "the lull sets the tide's pace" {
  expect great_waves(28) == [28, 73, 119, 165]
  expect great_waves(60) == [60, 137]
}

test "at any pace, the next wave has come and gone before an afterglow fades" {
  [first, second, ..] = great_waves(each(10..=60)) else panic("there should be two waves")
  expect (second - first + 1) * ticks_per_second + Phase.flooding.ticks < light.full_glow
}

test "calling a wave starts one at once, but doesn't restart one" {
  var tide = Tide()
  tide.call_wave()
  for _ in 0..Phase.swelling.ticks { tide.step() }
  tide.call_wave()
  expect tide.phase == :flooding
}

test "only a great wave runs to the top of a channel, and it all drains away" {
  shore = Shore { bend: 0 }
  land = Coast(List<Ground>.filled_by(grid.cell_count, cell => if cell / columns >= 100 {
    :sea
  } else {
    :beach
  }))

  beach = sand_of((column, _) => if column == 20 { 3000 } else { 4000 })
  var tide = Tide { lull: 10 }, flood = Water(land), wet_phases = Set<Phase>()
  for _ in 0..29 * ticks_per_second {
    tide.step()
    tide.move_water(edit flood, shore, land, beach)
    if flood.is_wet(at(20, 0)) { wet_phases.add(tide.phase) }
  }

  expect wet_phases == Set.of([Phase.flooding, Phase.backwash])
}

test "in an untouched wave, water shows by how far it is from the edge, and none is left behind" {
  set_time_limit(120s)
  (shore, land) = (Shore { bend: 0 }, straight_coast((_, _) => false))
  beach = sand_of((column, _) => if column == 20 { 3000 } else { 4000 })
  var tide = Tide(), flood = Water(land), sheen = Sheen(flood)
  tide.call_wave()
  while not tide.is_calm() {
    tide.step()
    tide.move_water(edit flood, shore, land, beach)
    sheen.follow(flood, beach, tide.is_running_up())
    for row in 0..100 {
      cell = at(20, row)
      age = flood.clock - flood.arrivals[cell]
      expect sheen.covers[cell] == (age + 1).clamp(0, 12) * full_cover / 12
      if flood.is_wet(cell) { expect sheen.ages[cell] == min(age, 255) }
    }
  }
}

// A short channel in column 10, and one of about 5,000 cells that goes to and fro from column 20.
fn short_and_long(column: Int, row: Int) -> sand.Height {
  is_across = row % 8 == 0 and 20 <= column <= 400
  is_bend = column == (if row / 8 % 2 == 0 { 20 } else { 400 })
  if is_across or is_bend or column == 10 { 3000 } else { 4000 }
}

test "a very long groove is raced up and lit for a while, and a short one still drains slowly" {
  set_time_limit(120s)
  (shore, land) = (Shore { bend: 0 }, straight_coast((_, _) => false))
  beach = sand_of(short_and_long)
  var tide = Tide(), flood = Water(land)
  var middle_lit = 0, end_lit = 0, short_draining = 0
  tide.call_wave()
  while not tide.is_calm() {
    tide.step()
    tide.move_water(edit flood, shore, land, beach)
    if tide.phase == :flooding and flood.is_wet(at(200, 48)) { middle_lit += 1 }
    if tide.phase == :flooding and flood.is_wet(at(400, 0)) { end_lit += 1 }
    if tide.phase == :backwash and flood.is_wet(at(10, 99)) and not flood.is_wet(at(10, 0)) {
      short_draining += 1
    }
  }

  expect middle_lit > end_lit + 60 and end_lit > 45
  expect short_draining > 50
}

// A channel of about 730 cells, which winds across the beach and back. It returns the far end.
fn dig_long_channel(edit world: World) -> Cell {
  bends =
    [(380, 185), (380, 160), (60, 160), (60, 60), (380, 60)].map(((x, y)) => vec2(F32(x), F32(y)))
  for k in 1..bends.size { drag(edit world, :scoop, bends[k - 1], bends[k], radius: 4) }
  grid.cell_at(bends[bends.size - 1])
}

test "a great wave lights a long, winding channel to its end" {
  set_time_limit(120s)
  var world = World(1)
  end = dig_long_channel(edit world)
  world.call_wave()
  run_until(edit world, :backwash)
  expect world.glow.glows[end] > 0
}

import ../rules/beaches { at, sand_of, straight_coast }
import ../rules/coast { Ground }
import ../rules/light
import ../rules/sheen { Sheen, full_cover }

// The seconds at which great waves begin, in the first three minutes.
fn great_waves(lull: Lull) -> List<Int> {
  var sea = Tide { lull }, seconds = List<Int>()
  for tick in 1..=180 * ticks_per_second {
    sea.step()
    if sea.phase == :swelling and sea.age == 0 { seconds.push(tick / ticks_per_second) }
  }

  seconds
}

test "the lull sets the tide's pace" {
  expect great_waves(28) == [28, 73, 119, 165]
  expect great_waves(60) == [60, 137]
}

test "at any pace, the next wave has come and gone before an afterglow fades" {
  [first, second, ..] = great_waves(each(10..=60)) else panic("there should be two waves")
  expect (second - first + 1) * ticks_per_second + Phase.flooding.ticks < light.full_glow
}

test "calling a wave starts one at once, but doesn't restart one" {
  var sea = Tide()
  sea.call_wave()
  for _ in 0..Phase.swelling.ticks { sea.step() }
  sea.call_wave()
  expect sea.phase == :flooding
}

test "only a great wave runs to the top of a channel, and it all drains away" {
  shore = Shore { bend: 0 }
  land = Coast(List<Ground>.filled_by(grid.cell_count, cell => if cell / columns >= 100 {
    :sea
  } else {
    :beach
  }))

  beach = sand_of((column, _) => if column == 20 { 3000 } else { 4000 })
  var sea = Tide { lull: 10 }, flood = Water(land), wet_phases = Set<Phase>()
  for _ in 0..29 * ticks_per_second {
    sea.step()
    sea.move_water(edit flood, shore, land, beach)
    if flood.is_wet(at(20, 0)) { wet_phases.add(sea.phase) }
  }

  expect wet_phases == Set.of([Phase.flooding, Phase.backwash])
}

test "in an untouched wave, water shows by how far it is from the edge, and none is left behind" {
  set_time_limit(120s)
  (shore, land) = (Shore { bend: 0 }, straight_coast((_, _) => false))
  beach = sand_of((column, _) => if column == 20 { 3000 } else { 4000 })
  var sea = Tide(), flood = Water(land), shine = Sheen(flood)
  sea.call_wave()
  while not sea.is_calm() {
    sea.step()
    sea.move_water(edit flood, shore, land, beach)
    shine.follow(flood, beach, sea.is_running_up())
    for row in 0..100 {
      cell = at(20, row)
      age = flood.clock - flood.arrivals[cell]
      expect shine.covers[cell] == (age + 1).clamp(0, 12) * full_cover / 12
      if flood.is_wet(cell) { expect shine.ages[cell] == min(age, 255) }
    }
  }
}

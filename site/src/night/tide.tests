import ../rules/beaches { at, sand_of }
import ../rules/coast { Ground }
import ../rules/light

// The seconds at which great waves begin, in the first three minutes.
fn great_waves(lull: Lull) -> List<Int> {
  var sea = Tide { lull }, seconds = List<Int>()
  for tick in 1..=180 * ticks_per_second {
    sea.step()
    if sea.phase == :swelling and sea.age == 0 { seconds.push(tick / ticks_per_second) }
  }

  seconds
}

test "the lull sets the tide's pace" {
  expect great_waves(28) == [28, 73, 119, 165]
  expect great_waves(60) == [60, 137]
}

test "at any pace, the next wave has come and gone before an afterglow fades" {
  [first, second, ..] = great_waves(each(10..=60)) else panic("there should be two waves")
  expect (second - first + 1) * ticks_per_second + Phase.flooding.ticks < light.full_glow
}

test "calling a wave starts one at once, but doesn't restart one" {
  var sea = Tide()
  sea.call_wave()
  for _ in 0..Phase.swelling.ticks { sea.step() }
  sea.call_wave()
  expect sea.phase == :flooding
}

test "only a great wave runs to the top of a channel, and it all drains away" {
  shore = Shore { bend: 0 }
  land = Coast(List<Ground>.filled_by(grid.cell_count, cell => if cell / columns >= 100 {
    :sea
  } else {
    :beach
  }))

  beach = sand_of((column, _) => if column == 20 { 3000 } else { 4000 })
  var sea = Tide { lull: 10 }, flood = Water(land), wet_phases = Set<Phase>()
  for _ in 0..29 * ticks_per_second {
    sea.step()
    sea.move_water(edit flood, shore, land, beach)
    if flood.is_wet(at(20, 0)) { wet_phases.add(sea.phase) }
  }

  expect wet_phases == Set.of([Phase.flooding, Phase.backwash])
}

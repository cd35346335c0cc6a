// Dams that are heaped while a wave is on the first beach. dams.tests has those that come before
// it.
import shading { Vec2, vec2 }
import ../rules/grid { Cell, columns }
import ../rules/light { full_glow }
import ../rules/marks { Marks }
import ../rules/sheen { full_cover }
import ../rules/water
import ./helpers { drag, lay, run, run_until, run_without_tide, skip_to_late_in_the_lull }
import ./nests { Nest }
import ./tide { Phase, ticks_per_second }
import ./world { World, set_marks }

// A cell and a half above the even slope, in grains.
const ridge_height = 5500

// These two take a pixel in a window of 1200 by 750, from the widest view.
fn point(x: F32, y: F32) -> Vec2 { grid.size / 2 + vec2(x - 600, y - 375) * (grid.size.y / 750) }
fn cell(x: F32, y: F32) -> Cell { grid.cell_at(point(x, y)) }

fn first_beach() -> World {
  var world = World(1)
  world.nesting_width = point(1200, 0).x - point(0, 0).x
  world
}

fn beach_with_channel() -> World {
  var world = first_beach()
  drag(edit world, :scoop, point(960, 620), point(960, 100))
  world
}

fn dam(edit world: World, x: F32) {
  drag(edit world, :heap, point(x - 45, 500), point(x + 45, 500))
}

fn dammed_behind_the_light() -> World {
  var world = beach_with_channel()
  world.call_wave()
  while not world.flood.is_wet(cell(960, 440)) { world.step() }
  dam(edit world, 960)
  world
}

test "a dam that's heaped just after the light has passed stops it" {
  set_time_limit(120s)
  var world = dammed_behind_the_light()
  world.step()
  expect not world.flood.is_wet(cell(960, 500))

  run(edit world, seconds: 3)
  expect not world.flood.is_wet(cell(960, 500)) and not world.flood.is_wet(cell(960, 460))
  expect world.glow.glows[cell(960, 460)] == full_glow - 181
  expect world.glow.glows[cell(960, 200)] == 0
  expect world.flood.is_wet(cell(960, 560))
}

test "a crest shows no water, and what's cut off dims away within a second" {
  set_time_limit(120s)
  var world = dammed_behind_the_light()
  for tick in 1..=ticks_per_second {
    world.step()
    expect world.sheen.covers[cell(960, 500)] == 0
    expect world.sheen.covers[cell(960, 480)] == (if tick <= 50 { 60 - tick } else { 0 })
  }
}

test "no light passes a dam that's heaped before the wave, or on its very front" {
  set_time_limit(120s)
  var world = beach_with_channel()
  world.call_wave()
  delay = each(0, 186)  // This is in ticks.
  run(edit world, ticks: delay)
  dam(edit world, 960)
  run(edit world, ticks: 366 - delay)
  expect not world.flood.is_wet(cell(960, 500)) and world.glow.glows[cell(960, 460)] == 0
  expect world.flood.is_wet(cell(960, 560))
}

test "the same wave runs through a dam that's scooped open" {
  set_time_limit(120s)
  var world = dammed_behind_the_light()
  run(edit world, seconds: 1)
  expect not world.flood.is_wet(cell(960, 460))
  while world.beach.heights[cell(960, 500)] >= water.groove_level {
    drag(edit world, :scoop, point(960, 540), point(960, 460))
  }

  run(edit world, seconds: 3)
  expect world.tide.phase == :flooding and world.flood.is_wet(cell(960, 200))
}

// Two channels whose upper ends are joined by a third, just after the light has met in that one.
fn lit_loop() -> World {
  var world = first_beach()
  drag(edit world, :scoop, point(960, 620), point(960, 250))
  drag(edit world, :scoop, point(560, 620), point(560, 250))
  drag(edit world, :scoop, point(560, 250), point(960, 250))
  world.call_wave()
  run(edit world, ticks: 336)
  for joining in cell(560, 250)..=cell(960, 250) { expect world.flood.is_wet(joining) }
  world
}

test "water that has another way to the sea stays until the backwash, and drains by that way" {
  set_time_limit(120s)
  var world = lit_loop()
  run_until(edit world, each(Phase.flooding, Phase.backwash))
  dam(edit world, 960)
  world.step()
  way_round = [cell(960, 460), cell(960, 300), cell(760, 250), cell(560, 300), cell(560, 500)]
  while world.tide.phase == :flooding {
    expect not world.flood.is_wet(cell(960, 500)) and world.flood.is_wet(cell(960, 560))
    expect way_round.all(place => world.flood.is_wet(place))
    expect way_round.all(place => world.sheen.covers[place] == full_cover)
    world.step()
  }

  for place in way_round {
    expect world.flood.is_wet(place) and not world.flood.is_wet(cell(960, 500))
    while world.flood.is_wet(place) { world.step() }
  }

  expect world.tide.phase == :backwash
}

test "damming both ways to the sea dries all that's above the dams" {
  set_time_limit(120s)
  var world = lit_loop()
  dam(edit world, 960)
  run(edit world, ticks: 30)
  dam(edit world, 560)
  run(edit world, seconds: 1)
  for above in 0..cell(0, 490) { expect not world.flood.is_wet(above) }
}

test "nothing behind a wall across the whole beach gets wet or brighter" {
  set_time_limit(4m)
  var world = first_beach()
  run_until(edit world, :flooding)
  run(edit world, seconds: 1)
  wall = 160 * columns
  expect world.glow.glows[..wall].count(glow => glow == full_glow) > 500

  for _ in 0..3 { drag(edit world, :heap, vec2(-5, 160.5), vec2(453, 160.5)) }
  raised_at = world.ticks
  while world.beach.heights[wall..wall + columns].all(height => height >= ridge_height) {
    before = copy world.glow
    world.step()
    for behind in 0..wall + columns {
      expect not world.flood.is_wet(behind) and world.glow.glows[behind] <= before.glows[behind]
    }
  }

  // The hatchlings wear it down in the end.
  expect world.ticks - raised_at > 5 * ticks_per_second
}

test "a small wave gives way to a ridge too, coming or going" {
  set_time_limit(120s)
  var world = first_beach()
  run(edit world, ticks: 102)
  phase = each(Phase.lapping, Phase.sinking, Phase.swelling)
  if phase == :swelling { world.call_wave() }
  run_until(edit world, phase)

  row = world.scenery.shore.row_at(224) - 1
  crest = grid.cell_at(vec2(224, row))
  expect world.flood.is_wet(crest) and not world.land.is_sea(crest)
  while world.beach.heights[crest] < ridge_height {
    drag(edit world, :heap, vec2(210, row), vec2(238, row))
  }

  world.step()
  expect not world.flood.is_wet(crest)
}

test "riders that a dam leaves dry aren't carried over it, and get home on foot" {
  set_time_limit(120s)
  var world = World(1)
  drag(edit world, :scoop, vec2(331, 185), vec2(331, 30), radius: 4)
  world.call_wave()
  run(edit world, seconds: 10)
  lay(edit world, Nest { center: vec2(331, 80), radius: 1, eggs: 100, age: 0 })
  run(edit world, seconds: 2)
  expect riders_above(world, 140) > 20 and world.turtles.home == 0

  drag(edit world, :heap, vec2(318, 149), vec2(345, 149), radius: 4)
  for _ in 0..2 { world.step() }  // A rider finishes the stride that it has begun.
  while world.tide.phase == :backwash {
    expect riders_above(world, 151) == 0
    world.step()
  }

  // No nest wakes if the channel is no longer a mark.
  set_marks(edit world, Marks())
  skip_to_late_in_the_lull(edit world)
  run_without_tide(edit world, 45)
  expect world.turtles.home == 100
}

fn riders_above(world: World, row: F32) -> Int {
  world.turtles.crawlers.count(crawler => crawler.gait == :riding and crawler.position().y < row)
}

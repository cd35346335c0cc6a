// Dams that are heaped while a wave is on the beach. Places are pixels in a window of 1200 by 750,
// on the first beach, with all of it in view.
import shading { Vec2, vec2 }
import ../rules/grid { Cell, columns }
import ../rules/light { full_glow }
import ../rules/sheen { full_cover }
import ../rules/water
import ./finger { Press, Tool }
import ./tide { Phase, ticks_per_second }
import ./world { World }

// A cell and a half above the even slope, in grains.
const ridge_height = 5500

fn point(x: F32, y: F32) -> Vec2 { grid.size / 2 + vec2(x - 600, y - 375) * (grid.size.y / 750) }
fn cell(x: F32, y: F32) -> Cell { grid.cell_at(point(x, y)) }

fn first_beach() -> World {
  var night = World(1)
  night.nesting_width = point(1200, 0).x - point(0, 0).x
  night
}

fn drag(edit night: World, tool: Tool, from: Vec2, to: Vec2) {
  for press in (Press { tool, at: from, radius: 4.5 }).dragged_to(to) { night.touch(press) }
}

fn run(edit night: World, time: Duration) {
  for _ in 0..time.ms() * ticks_per_second / 1000 { night.step() }
}

fn run_until(edit night: World, phase: Phase) {
  while night.sea.phase != phase { night.step() }
}

fn beach_with_channel() -> World {
  var night = first_beach()
  drag(edit night, :scoop, point(960, 620), point(960, 100))
  night
}

fn dam(edit night: World, x: F32) {
  drag(edit night, :heap, point(x - 45, 500), point(x + 45, 500))
}

fn dammed_behind_the_light() -> World {
  var night = beach_with_channel()
  night.call_wave()
  while not night.flood.is_wet(cell(960, 440)) { night.step() }
  dam(edit night, 960)
  night
}

test "a dam that's heaped just after the light has passed stops it" {
  set_time_limit(120s)
  var night = dammed_behind_the_light()
  night.step()
  expect not night.flood.is_wet(cell(960, 500))

  run(edit night, 3s)
  expect not night.flood.is_wet(cell(960, 500)) and not night.flood.is_wet(cell(960, 460))
  expect night.glow.glows[cell(960, 460)] == full_glow - 181
  expect night.glow.glows[cell(960, 200)] == 0
  expect night.flood.is_wet(cell(960, 560))
}

test "a crest shows no water, and what's cut off dims away within a second" {
  set_time_limit(120s)
  var night = dammed_behind_the_light()
  for tick in 1..=ticks_per_second {
    night.step()
    expect night.shine.covers[cell(960, 500)] == 0
    expect night.shine.covers[cell(960, 480)] == (if tick <= 50 { 60 - tick } else { 0 })
  }
}

test "no light passes a dam that's heaped before the wave, or on its very front" {
  set_time_limit(120s)
  var night = beach_with_channel()
  night.call_wave()
  delay = each(0ms, 3100ms)
  run(edit night, delay)
  dam(edit night, 960)
  run(edit night, 6100ms - delay)
  expect not night.flood.is_wet(cell(960, 500)) and night.glow.glows[cell(960, 460)] == 0
  expect night.flood.is_wet(cell(960, 560))
}

test "the same wave runs through a dam that's scooped open" {
  set_time_limit(120s)
  var night = dammed_behind_the_light()
  run(edit night, 1s)
  expect not night.flood.is_wet(cell(960, 460))
  while night.beach.heights[cell(960, 500)] >= water.groove_level {
    drag(edit night, :scoop, point(960, 540), point(960, 460))
  }

  run(edit night, 3s)
  expect night.sea.phase == :flooding and night.flood.is_wet(cell(960, 200))
}

// Two channels whose upper ends are joined by a third, just after the light has met in that one.
fn lit_loop() -> World {
  var night = first_beach()
  drag(edit night, :scoop, point(960, 620), point(960, 250))
  drag(edit night, :scoop, point(560, 620), point(560, 250))
  drag(edit night, :scoop, point(560, 250), point(960, 250))
  night.call_wave()
  run(edit night, 5600ms)
  for joining in cell(560, 250)..=cell(960, 250) { expect night.flood.is_wet(joining) }
  night
}

test "water that has another way to the sea stays until the backwash, and drains by that way" {
  set_time_limit(120s)
  var night = lit_loop()
  run_until(edit night, each(Phase.flooding, Phase.backwash))
  dam(edit night, 960)
  night.step()
  way_round = [cell(960, 460), cell(960, 300), cell(760, 250), cell(560, 300), cell(560, 500)]
  while night.sea.phase == :flooding {
    expect not night.flood.is_wet(cell(960, 500)) and night.flood.is_wet(cell(960, 560))
    expect way_round.all(place => night.flood.is_wet(place))
    expect way_round.all(place => night.shine.covers[place] == full_cover)
    night.step()
  }

  for place in way_round {
    expect night.flood.is_wet(place) and not night.flood.is_wet(cell(960, 500))
    while night.flood.is_wet(place) { night.step() }
  }

  expect night.sea.phase == :backwash
}

test "damming both ways to the sea dries all that's above the dams" {
  set_time_limit(120s)
  var night = lit_loop()
  dam(edit night, 960)
  run(edit night, 500ms)
  dam(edit night, 560)
  run(edit night, 1s)
  for above in 0..cell(0, 490) { expect not night.flood.is_wet(above) }
}

test "nothing behind a wall across the whole beach gets wet or brighter" {
  set_time_limit(4m)
  var night = first_beach()
  run_until(edit night, :flooding)
  run(edit night, 1s)
  wall = 160 * columns
  expect night.glow.glows[..wall].count(glow => glow == full_glow) > 500

  for _ in 0..3 { drag(edit night, :heap, vec2(-5, 160.5), vec2(453, 160.5)) }
  raised_at = night.ticks
  while night.beach.heights[wall..wall + columns].all(height => height >= ridge_height) {
    before = copy night.glow
    night.step()
    for behind in 0..wall + columns {
      expect not night.flood.is_wet(behind) and night.glow.glows[behind] <= before.glows[behind]
    }
  }

  // The hatchlings wear it down in the end.
  expect night.ticks - raised_at > 5 * ticks_per_second
}

test "a small wave gives way to a ridge too, coming or going" {
  set_time_limit(120s)
  var night = first_beach()
  run(edit night, 1700ms)
  phase = each(Phase.lapping, Phase.sinking, Phase.swelling)
  if phase == :swelling { night.call_wave() }
  run_until(edit night, phase)

  row = night.scenery.shore.row_at(224) - 1
  crest = grid.cell_at(vec2(224, row))
  expect night.flood.is_wet(crest) and not night.land.is_sea(crest)
  while night.beach.heights[crest] < ridge_height {
    drag(edit night, :heap, vec2(210, row), vec2(238, row))
  }

  night.step()
  expect not night.flood.is_wet(crest)
}

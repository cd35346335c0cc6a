// Nests that wake in marks, on the first beach and with the widest view's fingertip.
import shading { Vec2, vec2 }
import ../rules/grid
import ../rules/sand
import ./finger { Press }
import ./helpers {
  clean_world, draw, eggs_laid, fingertip, is_dry, places_of, run_to, seconds_of, spot, tap,
}
import ./tide { ticks_per_second }
import ./world { World }

// The most channels that cross any row side by side, leaving out tracks that are one cell wide.
fn most_channels(world: World) -> Int {
  most = List.filled_by(150, row => {
    wet = List.filled_by(grid.columns, column => world.flood.is_wet(row * grid.columns + column))
    List.filled_by(grid.columns - 2, k => not wet[k] and wet[k + 1] and wet[k + 2]).count(it => it)
  })

  most.max() else 0
}

test "a tap on clean sand wakes a nest at its head in three seconds, and grows a lit delta" {
  set_time_limit(2m)
  var world = clean_world()
  tap(edit world, :scoop, spot)
  pit = Press { tool: :scoop, at: spot, radius: fingertip }.fingertip(world.land)
  expect run_to(edit world, 4) == [] and eggs_laid(world) == 0

  [woken] = run_to(edit world, 5) else panic("one nest wakes")
  head = grid.cell_at(woken.at)
  expect woken.tick == 240 and eggs_laid(world) == 300 and world.turtles.hatched > 0
  expect pit.has(head) and pit.all(cell => world.land.steps[cell] <= world.land.steps[head])

  // No swash comes above row 150.
  expect run_to(edit world, 40) == [] and world.flood.is_wet(grid.cell_at(spot))
  expect world.glow.glows[..150 * grid.columns].count(glow => glow > 0) > 11 * pit.size
  expect most_channels(world) >= 3
}

test "a mark wakes one nest at each hatching until it's dry, and then the breeze fills it" {
  set_time_limit(6m)
  var world = clean_world()
  tap(edit world, :scoop, spot)
  expect seconds_of(run_to(edit world, 15)) == [4]

  tap(edit world, :scoop, spot)
  expect seconds_of(run_to(edit world, 314)) == [48, 96, 144, 191, 239, 287]
  expect world.damp.has(grid.cell_at(spot))
  expect run_to(edit world, 315) == [] and is_dry(world)

  expect run_to(edit world, 334) == []
  floor = world.beach.heights[grid.cell_at(spot)]
  expect run_to(edit world, 342) == [] and eggs_laid(world) == 2100
  expect world.beach.heights[grid.cell_at(spot)] > floor + 300
}

test "a channel wakes a nest at its upper end, a ridge wakes none, and both outlast two breezes" {
  set_time_limit(4m)
  var world = clean_world()
  draw(edit world, :scoop, [vec2(420, 120), vec2(420, 185)])
  draw(edit world, :heap, [vec2(15, 140), vec2(45, 140)])
  woken = run_to(edit world, 103)
  expect seconds_of(woken) == [4, 48, 96]
  expect woken.all(one => (one.at - vec2(420, 117)).length() < 3)
  expect world.beach.heights[grid.cell_at(vec2(420, 160))] <= sand.level - 800
  expect world.beach.heights[grid.cell_at(vec2(30, 140))] >= sand.level + 1500
}

// Of the hatchlings that are far from the sea, the place of one that has the most company.
fn thick_of_a_stream(world: World) -> Vec2 {
  inland = world.turtles.crawlers.filter(one => world.land.steps[one.journey.cell] >= 50)
  places = inland.map(one => one.position())
  places[..300].max_by(place => places.count(other => (other - place).length() < 4))
    else panic("there are hatchlings")
}

test "a tap in a stream wakes nothing until the hatching, which lays its wild nests first" {
  set_time_limit(4m)
  var world = World(1)
  run_to(edit world, 15)
  at = thick_of_a_stream(world)
  tap(edit world, :scoop, at)
  expect run_to(edit world, 47) == []

  before = eggs_laid(world)
  [woken] = run_to(edit world, 48) else panic("one nest wakes")
  expect (woken.at - at).length() < fingertip and eggs_laid(world) > before + 5000
  expect world.turtles.nests.last()?.is_woken == true
}

test "a tap by the sea never wakes a nest, and nor does one that's heaped over" {
  set_time_limit(2m)
  var world = clean_world()
  tap(edit world, :scoop, vec2(300, world.scenery.shore.row_at(300) - 5))
  tap(edit world, :scoop, spot)
  expect run_to(edit world, 2) == [] and world.marks.all.size == 2

  tap(edit world, :heap, spot)
  expect run_to(edit world, 50) == [] and eggs_laid(world) == 0
}

test "a tap that's made in a great wave, or just before one, wakes one nest at the hatching" {
  set_time_limit(4m)
  var world = clean_world()
  run_to(edit world, each(27, 35, 47))
  tap(edit world, :scoop, spot)
  expect seconds_of(run_to(edit world, 55)) == [48]
}

test "a tap before a beach's first tick waits its three seconds" {
  var world = World(1)
  tap(edit world, :scoop, vec2(420, 140))
  expect seconds_of(run_to(edit world, 4)) == [3]
}

test "a spent mark wakes no more, even if it's lengthened and split between two ticks" {
  set_time_limit(2m)
  var world = clean_world()
  tap(edit world, :scoop, spot)
  expect run_to(edit world, 5).size == 1

  draw(edit world, :scoop, [spot, spot + vec2(60, 0)])
  draw(edit world, :heap, [spot + vec2(30, -10), spot + vec2(30, 10)])
  expect seconds_of(run_to(edit world, 50)) == [48]
}

test "a channel that's filled in one cell to the side still wakes just one nest at a time" {
  set_time_limit(4m)
  var world = clean_world()
  draw(edit world, :scoop, [vec2(300, 50), vec2(345, 110)])
  early = run_to(edit world, each(2, 10))
  draw(edit world, :heap, [vec2(301, 50), vec2(346, 110)])
  expect seconds_of(early + run_to(edit world, 100)) == [4, 48, 96]
}

test "a channel that a ridge cuts in two is one mark, and a scoop in either part wakes no more" {
  set_time_limit(2m)
  var world = clean_world()
  (east_end, pit) = (vec2(362, 66), vec2(150, 60))
  draw(edit world, :scoop, [vec2(300, 70), vec2(360, 70)])
  run_to(edit world, 2)
  draw(edit world, :heap, [vec2(330, 60), vec2(330, 80)])
  first = run_to(edit world, 6)
  expect seconds_of(first) == [4] and (first[0].at - east_end).length() < 2

  tap(edit world, :scoop, vec2(305, 70))
  tap(edit world, :scoop, pit)
  second = run_to(edit world, 47)
  expect seconds_of(second) == [9] and (second[0].at - pit).length() < fingertip

  hatching = run_to(edit world, 50)
  expect seconds_of(hatching) == [48, 48]
  expect hatching.map(one => one.at).sorted_by(at => at.x) == [second[0].at, first[0].at]
}

test "a channel whose middle has dried is one mark, until its ends dry too" {
  set_time_limit(10m)
  var world = clean_world()
  (west, middle, east) = (vec2(300, 70), vec2(330, 70), vec2(360, 70))
  draw(edit world, :scoop, [west, east])
  run_to(edit world, 100)
  for end in [west, east] { tap(edit world, :scoop, end) }
  run_to(edit world, 300)
  expect world.damp.has(grid.cell_at(middle))
  run_to(edit world, 301)
  expect not world.damp.has(grid.cell_at(middle)) and world.marks.all.size == 1

  woken = run_to(edit world, 435)
  expect seconds_of(woken) == [335, 383] and places_of(woken) == [(362, 66), (362, 66)]
}

test "a channel that crosses a log is two marks, and each wakes its own nests" {
  set_time_limit(2m)
  var world = clean_world()
  start = vec2(373, 125)

  // A drag's first press is a cell along it, so one at its very start moves the head up a row.
  (presses_at_start, row) = each((true, 121), (false, 122))
  if presses_at_start {
    world.touch(Press { tool: :scoop, at: start, radius: fingertip })
  }

  draw(edit world, :scoop, [start, vec2(373, 162)])
  for second in [4, 48] {
    woken = run_to(edit world, second + 2)
    expect seconds_of(woken) == [second, second] and places_of(woken) == [(370, row), (375, 149)]
    expect world.marks.all.size == 2
  }
}

test "of fifty marks, forty wake at once, and the others as hatchlings get home" {
  set_time_limit(4m)

  // From high up the beach, too few are home before the wave, and the last wait for the hatching.
  (row, seconds) = each((132, 30), (40, 49))
  var world = clean_world()
  places = List.filled_by(75, k => vec2(F32(30 + k % 25 * 16), F32(row - k / 25 * 14)))
  taps = places.filter(at => world.scenery.limbs.all(limb => limb.distance(at) > 6))[..50]
  for at in taps { tap(edit world, :scoop, at) }
  first = run_to(edit world, 5)
  expect first.map(one => one.tick) == List.filled(40, 240) and eggs_laid(world) == 12_000

  later = run_to(edit world, seconds)
  expect later.size >= 10 and later[0].tick > 10 * ticks_per_second
  for at in taps {
    expect (first + later[..10]).count(one => (one.at - at).length() < fingertip) == 1
  }
}

test "wild nests aren't crowded out of a hatching, and the most lately scooped marks share the rest" {
  set_time_limit(4m)
  var world = World(1)
  run_to(edit world, 46)
  for k in 0..25 {
    tap(edit world, :scoop, vec2(F32(30 + k * 16), 40))
    world.step()
  }

  woken = run_to(edit world, 48)
  expect 10 < woken.size < 20 and world.turtles.waiting() > 11_700
  for k, one in woken {
    expect (one.at.x - F32(30 + (24 - k) * 16)).abs() < fingertip
  }
}

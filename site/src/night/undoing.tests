// Strokes that are taken back, on the first beach and with the widest view's fingertip.
import shading { Vec2, vec2 }
import ../rules/grid { cell_count }
import ../rules/sand { Sand }
import ../rules/water
import ./finger { Press }
import ./helpers {
  clean_world, draw, eggs_laid, fingertip, has_pit, hold, is_dry, run, run_to, seconds_of, spot,
  tap, unlikeness,
}
import ./world { World }

// To within a twentieth of a cell.
fn are_alike(a: Sand, b: Sand) -> Bool { unlikeness(a, b) <= 50 }

test "a tap that's taken back leaves no pit and no damp sand, and never wakes a nest" {
  set_time_limit(2m)
  var world = clean_world()
  tap(edit world, :scoop, spot)
  run_to(edit world, 2)
  expect has_pit(world, spot) and world.history.count() == 1

  world.undo()
  world.step()
  var untouched = clean_world()
  run(edit untouched, ticks: 61)
  expect are_alike(world.beach, untouched.beach) and is_dry(world) and world.history.count() == 0
  expect run_to(edit world, 50) == []
}

test "taking back the second of two taps leaves the first just as it was" {
  set_time_limit(2m)
  var world = clean_world()
  tap(edit world, :scoop, spot)
  var twin = copy world
  (apart, after) = each((30, 30), (0, 0))
  run(edit world, ticks: apart)
  tap(edit world, :scoop, vec2(150, 60))
  run(edit world, ticks: after)
  world.undo()

  run_to(edit world, 3)
  run_to(edit twin, 3)
  expect world.beach == twin.beach and world.moist == twin.moist
  [woken] = run_to(edit world, 6) else panic("one nest wakes")
  expect run_to(edit twin, 6) == [woken] and woken.tick == 240
}

test "of eleven taps, the last ten are taken back, latest first" {
  set_time_limit(2m)
  var world = clean_world()
  places = List.filled_by(11, k => vec2(F32(60 + 30 * k), 60))
  for at in places {
    tap(edit world, :scoop, at)
    run(edit world, ticks: 6)
  }

  for undone in 1..=11 {
    expect world.history.count() == 11 - undone
    world.undo()
    world.step()
    for k, at in places {
      is_left = k < max(11 - undone, 1)
      expect has_pit(world, at) == is_left and world.moist.has(grid.cell_at(at)) == is_left
    }
  }

  [woken] = run_to(edit world, 8) else panic("one nest wakes")
  expect woken.tick == 240 and (woken.at - places[0]).length() < fingertip
}

// It's three seconds into the night.
fn heaped_over_and_back() -> World {
  var world = clean_world()
  tap(edit world, :scoop, spot)
  run_to(edit world, 2)
  tap(edit world, :heap, spot)
  run_to(edit world, 3)
  expect world.scoops.all.is_empty()
  world.undo()
  world
}

test "a mark that was heaped over is back, waits for the hatching, and dries on time" {
  set_time_limit(6m)
  var world = heaped_over_and_back()
  expect world.scoops.all.size == 1 and has_pit(world, spot)
  expect seconds_of(run_to(edit world, 50)) == [48]

  run_to(edit world, 300)
  run(edit world, ticks: 59)
  expect world.moist.has(grid.cell_at(spot))
  world.step()
  expect is_dry(world) and world.scoops.all.is_empty()
}

test "a mark that's back still waits for the hatching if an earlier stroke is taken back too" {
  set_time_limit(2m)
  var world = clean_world()
  tap(edit world, :scoop, spot)
  tap(edit world, :heap, vec2(150, 60))
  tap(edit world, :heap, spot)
  for second in [2, 6] {
    expect run_to(edit world, second) == []
    world.undo()
  }

  expect seconds_of(run_to(edit world, 50)) == [48]
}

test "a mark that's back can be scooped awake, if it hasn't woken a nest" {
  set_time_limit(2m)
  var world = heaped_over_and_back()
  tap(edit world, :scoop, spot)
  expect seconds_of(run_to(edit world, 8)) == [6]
}

test "a mark that woke a nest before it was all heaped over is back, and spent until the hatching" {
  set_time_limit(4m)
  var world = clean_world()
  tap(edit world, :scoop, spot)

  // The heap begins beside the mark, before that has woken its nest or after.
  woken = run_to(edit world, each(2, 5))
  world.touch(Press { tool: :heap, at: spot + vec2(0, 20), radius: fingertip })
  expect seconds_of(woken + run_to(edit world, 6)) == [4]
  tap(edit world, :heap, spot)

  (undone_at, expected) = each((7, List<Int>()), (49, [52]))
  expect run_to(edit world, undone_at) == []
  world.undo()
  tap(edit world, :scoop, spot)
  expect seconds_of(run_to(edit world, undone_at + 4)) == expected
}

// It's 13 seconds into a night with wild nests.
fn slipped(pit: Vec2, to: Vec2) -> World {
  var world = World(1)
  run_to(edit world, 12)
  tap(edit world, :scoop, pit)
  run(edit world, ticks: 30)
  draw(edit world, :scoop, [pit, to])
  run(edit world, ticks: 30)
  world
}

const stream = vec2(230, 130)

test "a pit wakes its nest on time after a slip from it into a stream is taken back" {
  set_time_limit(2m)
  pit = each(vec2(300, 150), vec2(150, 150), vec2(130, 120))
  var world = slipped(pit, stream)
  world.undo()
  [woken] = run_to(edit world, 20) else panic("one nest wakes")
  expect woken.tick == 15 * 60 and (woken.at - pit).length() < fingertip
  expect world.scoops.all.map(mark => grid.center(mark.head)) == [woken.at]
}

test "a pit wakes at once if its time has passed when the slip is taken back" {
  set_time_limit(2m)
  var world = slipped(vec2(300, 150), stream)
  expect run_to(edit world, 17) == []
  world.undo()
  expect seconds_of(run_to(edit world, 25)) == [17]
}

test "a pit that hatchlings were in waits for the hatching, though a slip from it is taken back" {
  set_time_limit(2m)
  var world = slipped(stream, vec2(300, 150))
  world.undo()
  expect seconds_of(run_to(edit world, 50)) == [48]
}

test "the wave that a dam held back runs on up the channel once the dam is taken back" {
  set_time_limit(2m)
  var world = clean_world()
  draw(edit world, :scoop, [vec2(331, 186), vec2(331, 100)])
  draw(edit world, :heap, [vec2(318, 149), vec2(345, 149)])
  world.call_wave()
  run_to(edit world, 7)
  expect world.flood.is_wet(grid.cell_at(vec2(331, 156)))
  expect world.glow.glows[..148 * grid.columns].all(glow => glow == 0)

  world.undo()
  run_to(edit world, 12)
  expect world.sea.phase == :flooding
  for row in 100..186 { expect world.flood.is_wet(row * grid.columns + 331) }
}

test "a stroke can be taken back until five minutes after it ended, and leaves nothing even then" {
  set_time_limit(6m)
  var world = clean_world()
  at = vec2(300, world.scenery.shore.row_at(300) - 5)
  tap(edit world, :scoop, at)
  hold(edit world, :heap, spot, 10)
  run_to(edit world, 300)
  expect world.history.count() == 2
  run_to(edit world, 302)
  expect world.history.count() == 1

  run_to(edit world, 310)
  run(edit world, ticks: 59)
  var late = copy world
  late.step()
  expect late.history.count() == 0

  world.undo()
  untouched = World(1).beach
  for cell in 0..150 * grid.columns {
    expect (world.beach.heights[cell] - untouched.heights[cell]).abs() <= 50
  }
}

test "taking back two heaps that are near each other leaves no lump, though breezes have blown" {
  set_time_limit(6m)
  (held_seconds, undone_at) = each((2, 250), (2, 56), (5, 250))
  var world = clean_world(), untouched = clean_world()
  hold(edit world, :heap, vec2(334, 86), held_seconds)
  run_to(edit world, 7)
  tap(edit world, :heap, vec2(334, 72))
  run_to(edit world, undone_at)
  run_to(edit untouched, undone_at)
  for _ in 0..2 { world.undo() }
  expect unlikeness(world.beach, untouched.beach) <= 50
}

test "a tap in the sea isn't a stroke, and nothing's taken back while a finger is in the sand" {
  var world = clean_world()
  tap(edit world, :scoop, spot)
  tap(edit world, :heap, vec2(224, 210))
  expect world.history.count() == 1

  world.touch(Press { tool: :heap, at: vec2(150, 60), radius: fingertip })
  before = copy world.beach
  world.undo()
  world.lift()
  expect world.beach == before and world.history.count() == 2
}

test "taking back a ridge that hatchlings have worn leaves the rest of their tracks" {
  set_time_limit(4m)
  var world = World(1)
  run_to(edit world, 8)
  before = copy world.beach
  (from, to) = (vec2(199, 130), vec2(249, 130))
  draw(edit world, :heap, [from, to])
  run_to(edit world, 25)
  worn = copy world
  expect worn.beach.heights[124 * grid.columns..][199..249].any(it => it > water.highest_level)
  world.undo()

  expect eggs_laid(world) == eggs_laid(worn) and world.glow == worn.glow
  for cell, height in world.beach.heights {
    at = grid.center(cell)
    distance = (at - vec2(shading.clamp(at.x, from.x, to.x), from.y)).length()
    if distance < 4 { expect height == before.heights[cell] }
    if distance < 7 { expect height < water.highest_level }
    if distance > 26 and cell < sand.deep_water { expect height == worn.beach.heights[cell] }
    if cell >= sand.deep_water { expect (height - worn.beach.heights[cell]).abs() <= 50 }
  }
}

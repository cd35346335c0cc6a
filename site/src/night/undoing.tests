// Which strokes Undo takes back, and the sand that it leaves. undoing_marks.tests has the marks.
import random
import shading { vec2 }
import ../rules/grid { cell_count }
import ../rules/sand { Sand }
import ../rules/water
import ./finger { Press, Tool }
import ./helpers {
  clean_world, drag, draw, eggs_laid, fingertip, has_pit, hold, is_dry, run, run_to,
  run_without_tracks, spot, tap, unlikeness,
}
import ./tide { ticks_per_second }
import ./world { World }

// To within a twentieth of a cell.
fn are_alike(a: Sand, b: Sand) -> Bool { unlikeness(a, b) <= 50 }

// The last night has all of the strokes that stand, and each of the others has one fewer than the
// next. Every other seed crowds them on the waterline.
test "with no tracks, Undo leaves the beach that there would have been without the stroke" {
  set_time_limit(10m)
  seed = each(0..6)
  var rng = random.new(seed), nights: List<World> = [World(seed)]
  nights[0].has_wild_nests = false
  nights[0].set_lull(10)
  middle = vec2(F32(rng.between(40, 400)), F32(rng.between(20, 140)))
  corner = if seed % 2 == 0 { middle } else { vec2(middle.x, 155) }
  for turn in 0..14 {
    if turn < 7 and (nights.size < 3 or rng.chance(0.7)) {
      nights.push(copy nights[nights.size - 1])
      tool = if rng.chance(0.7) { Tool.heap } else { Tool.scoop }
      from = corner + vec2(F32(rng.below(25)), F32(rng.below(25)))
      to = corner + vec2(F32(rng.below(25)), F32(rng.below(25)))
      if rng.chance(0.5) {
        drag(edit nights[nights.size - 1], tool, from, to, radius: 4)
      }

      for _ in 0..=rng.below(50) {
        nights[nights.size - 1].touch(Press { tool, at: to, radius: fingertip })
        for edit night in nights { run_without_tracks(edit night, 4) }
      }

      nights[nights.size - 1].lift()
    } else {
      without = nights.remove(nights.size - 2)
      edit night = nights[nights.size - 1]
      night.undo()
      expect unlikeness(night.beach, without.beach) == 0
    }

    if nights.size == 1 { break }
    pause = rng.below(15 * ticks_per_second)
    for edit night in nights { run_without_tracks(edit night, pause) }
  }
}

test "a tap that's taken back leaves no pit and no damp sand, and never wakes a nest" {
  set_time_limit(2m)
  var world = clean_world()
  tap(edit world, :scoop, spot)
  run_to(edit world, 2)
  expect has_pit(world, spot) and world.strokes.ended_count() == 1

  world.undo()
  world.step()
  var untouched = clean_world()
  run(edit untouched, ticks: 61)
  expect are_alike(world.beach, untouched.beach)
    and is_dry(world)
    and world.strokes.ended_count() == 0
  expect run_to(edit world, 50) == []
}

test "taking back the second of two taps leaves the first just as it was" {
  set_time_limit(2m)
  var world = clean_world()
  tap(edit world, :scoop, spot)
  var twin = copy world
  (apart, after) = each((30, 30), (0, 0))
  run(edit world, ticks: apart)
  tap(edit world, :scoop, vec2(150, 60))
  run(edit world, ticks: after)
  world.undo()

  run_to(edit world, 3)
  run_to(edit twin, 3)
  expect world.beach == twin.beach and world.damp == twin.damp and world.channels == twin.channels
  [woken] = run_to(edit world, 6) else panic("one nest wakes")
  expect run_to(edit twin, 6) == [woken] and woken.tick == 240
}

test "of eleven taps, the last ten are taken back, latest first" {
  set_time_limit(2m)
  var world = clean_world()
  places = List.filled_by(11, k => vec2(F32(60 + 30 * k), 60))
  for at in places {
    tap(edit world, :scoop, at)
    run(edit world, ticks: 6)
  }

  for undone in 1..=11 {
    expect world.strokes.ended_count() == 11 - undone
    world.undo()
    world.step()
    for k, at in places {
      is_left = k < max(11 - undone, 1)
      expect has_pit(world, at) == is_left and world.damp.has(grid.cell_at(at)) == is_left
    }
  }

  [woken] = run_to(edit world, 8) else panic("one nest wakes")
  expect woken.tick == 240 and (woken.at - places[0]).length() < fingertip
}

test "the wave that a dam held back runs on up the channel once the dam is taken back" {
  set_time_limit(2m)
  var world = clean_world()
  draw(edit world, :scoop, [vec2(331, 186), vec2(331, 100)])
  draw(edit world, :heap, [vec2(318, 149), vec2(345, 149)])
  world.call_wave()
  run_to(edit world, 7)
  expect world.flood.is_wet(grid.cell_at(vec2(331, 156)))
  expect world.glow.glows[..148 * grid.columns].all(glow => glow == 0)

  world.undo()
  run_to(edit world, 12)
  expect world.tide.phase == :flooding
  for row in 100..186 { expect world.flood.is_wet(row * grid.columns + 331) }
}

test "a stroke can be taken back until five minutes after it ended, and leaves nothing even then" {
  set_time_limit(6m)
  var world = clean_world()
  at = vec2(300, world.scenery.shore.row_at(300) - 5)
  tap(edit world, :scoop, at)
  hold(edit world, :heap, spot, 10)
  run_to(edit world, 300)
  expect world.strokes.ended_count() == 2
  run_to(edit world, 302)
  expect world.strokes.ended_count() == 1

  run_to(edit world, 310)
  run(edit world, ticks: 59)
  var late = copy world
  late.step()
  expect late.strokes.ended_count() == 0

  world.undo()
  untouched = World(1).beach
  for cell in 0..150 * grid.columns {
    expect (world.beach.heights[cell] - untouched.heights[cell]).abs() <= 50
  }
}

test "taking back two heaps that are near each other leaves no lump, though breezes have blown" {
  set_time_limit(6m)
  (held_seconds, undone_at) = each((2, 250), (2, 56), (5, 250))
  var world = clean_world(), untouched = clean_world()
  hold(edit world, :heap, vec2(334, 86), held_seconds)
  run_to(edit world, 7)
  tap(edit world, :heap, vec2(334, 72))
  run_to(edit world, undone_at)
  run_to(edit untouched, undone_at)
  for _ in 0..2 { world.undo() }
  expect unlikeness(world.beach, untouched.beach) <= 50
}

test "a tap in the sea isn't a stroke, and nothing's taken back while a finger is in the sand" {
  var world = clean_world()
  tap(edit world, :scoop, spot)
  tap(edit world, :heap, vec2(224, 210))
  expect world.strokes.ended_count() == 1

  world.touch(Press { tool: :heap, at: vec2(150, 60), radius: fingertip })
  before = copy world.beach
  world.undo()
  world.lift()
  expect world.beach == before and world.strokes.ended_count() == 2
}

test "taking back a ridge that hatchlings have worn leaves the rest of their tracks" {
  set_time_limit(4m)
  var world = World(1)
  run_to(edit world, 8)
  before = copy world.beach
  (from, to) = (vec2(199, 130), vec2(249, 130))
  draw(edit world, :heap, [from, to])
  run_to(edit world, 25)
  worn = copy world
  expect worn.beach.heights[124 * grid.columns..][199..249].any(it => it > water.highest_level)
  world.undo()

  expect eggs_laid(world) == eggs_laid(worn) and world.glow == worn.glow
  for cell, height in world.beach.heights {
    at = grid.center(cell)
    distance = (at - vec2(shading.clamp(at.x, from.x, to.x), from.y)).length()
    if distance < 4 { expect height == before.heights[cell] }
    if distance < 7 { expect height < water.highest_level }
    if distance > 26 and cell < sand.deep_water { expect height == worn.beach.heights[cell] }
    if cell >= sand.deep_water { expect (height - worn.beach.heights[cell]).abs() <= 50 }
  }
}

test "a dam that's taken back and heaped again within a tick is as if it were heaped once" {
  var once = clean_world()
  draw(edit once, :scoop, [vec2(420, 190), vec2(420, 65), vec2(270, 65)])
  ridge = [vec2(325, 50), vec2(325, 80)]
  draw(edit once, :heap, ridge)

  var twice = copy once
  twice.undo()
  draw(edit twice, :heap, ridge)
  expect twice.beach == once.beach
}

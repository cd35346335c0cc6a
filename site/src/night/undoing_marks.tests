// What Undo does to marks, and to the nests that they wake.
import random
import shading { Vec2, vec2 }
import ../rules/grid
import ./finger { Press, Tool }
import ./helpers {
  clean_world, draw, fingertip, has_pit, is_dry, places_of, run, run_to, seconds_of, spot, tap,
}
import ./world { World }

// It's three seconds into the night.
fn heaped_over_and_back() -> World {
  var world = clean_world()
  tap(edit world, :scoop, spot)
  run_to(edit world, 2)
  tap(edit world, :heap, spot)
  run_to(edit world, 3)
  expect world.marks.all.is_empty()
  world.undo()
  world
}

test "a mark that was heaped over is back, waits for the hatching, and dries on time" {
  set_time_limit(6m)
  var world = heaped_over_and_back()
  expect world.marks.all.size == 1 and has_pit(world, spot)
  expect seconds_of(run_to(edit world, 50)) == [48]

  run_to(edit world, 300)
  run(edit world, ticks: 59)
  expect world.damp.has(grid.cell_at(spot))
  world.step()
  expect is_dry(world) and world.marks.all.is_empty()
}

test "a mark that's back still waits for the hatching if an earlier stroke is taken back too" {
  set_time_limit(2m)
  var world = clean_world()
  tap(edit world, :scoop, spot)
  tap(edit world, :heap, vec2(150, 60))
  tap(edit world, :heap, spot)
  for second in [2, 6] {
    expect run_to(edit world, second) == []
    world.undo()
  }

  expect seconds_of(run_to(edit world, 50)) == [48]
}

test "a mark that's back can be scooped awake, if it hasn't woken a nest" {
  set_time_limit(2m)
  var world = heaped_over_and_back()
  tap(edit world, :scoop, spot)
  expect seconds_of(run_to(edit world, 8)) == [6]
}

test "a mark that woke a nest before it was all heaped over is back, and spent until the hatching" {
  set_time_limit(4m)
  var world = clean_world()
  tap(edit world, :scoop, spot)

  // The heap begins beside the mark, before that has woken its nest or after.
  woken = run_to(edit world, each(2, 5))
  world.touch(Press { tool: :heap, at: spot + vec2(0, 20), radius: fingertip })
  expect seconds_of(woken + run_to(edit world, 6)) == [4]
  tap(edit world, :heap, spot)

  (undone_at, expected) = each((7, List<Int>()), (49, [52]))
  expect run_to(edit world, undone_at) == []
  world.undo()
  tap(edit world, :scoop, spot)
  expect seconds_of(run_to(edit world, undone_at + 4)) == expected
}

test "two pits that a channel joins wake one nest, and two again if the channel is taken back" {
  set_time_limit(2m)
  var world = clean_world()
  pits = [vec2(300, 60), vec2(340, 60)]
  for pit in pits { tap(edit world, :scoop, pit) }
  first = run_to(edit world, 10)
  expect seconds_of(first) == [4, 4] and places_of(first) == [(301, 56), (337, 56)]

  draw(edit world, :scoop, pits)
  expect run_to(edit world, 12) == []
  is_undone = each(false, true)
  if is_undone { world.undo() }
  hatching = run_to(edit world, 50)
  expect seconds_of(hatching).all(second => second == 48)
  expect places_of(hatching) == (if is_undone { places_of(first) } else { [(328, 56)] })
}

// It's 13 seconds into a night with wild nests.
fn slipped(pit: Vec2, to: Vec2) -> World {
  var world = World(1)
  run_to(edit world, 12)
  tap(edit world, :scoop, pit)
  run(edit world, ticks: 30)
  draw(edit world, :scoop, [pit, to])
  run(edit world, ticks: 30)
  world
}

const stream = vec2(230, 130)

test "a pit wakes its nest on time after a slip from it into a stream is taken back" {
  set_time_limit(2m)
  pit = each(vec2(300, 150), vec2(150, 150), vec2(130, 120))
  var world = slipped(pit, stream)
  world.undo()
  [woken] = run_to(edit world, 20) else panic("one nest wakes")
  expect woken.tick == 15 * 60 and (woken.at - pit).length() < fingertip
  expect world.marks.all.map(mark => grid.center(mark.head)) == [woken.at]
}

test "a pit wakes at once if its time has passed when the slip is taken back" {
  set_time_limit(2m)
  var world = slipped(vec2(300, 150), stream)
  expect run_to(edit world, 17) == []
  world.undo()
  expect seconds_of(run_to(edit world, 25)) == [17]
}

test "a pit that hatchlings were in waits for the hatching, though a slip from it is taken back" {
  set_time_limit(2m)
  var world = slipped(stream, vec2(300, 150))
  world.undo()
  expect seconds_of(run_to(edit world, 50)) == [48]
}

// A mark is owed its nest after three seconds, unless a hatchling was in one of its own cells. The
// slips begin at one end of it, so that a heap leaves the other.
test "whatever slips are taken back, a mark wakes just when it would have with none" {
  set_time_limit(4m)
  var start = World(1), rng = random.new(5), outcomes = Set<Bool>()
  run_to(edit start, 12)
  for _ in 0..40 {
    var world = copy start, is_owed = true
    end = vec2(F32(rng.between(100, 350)), F32(rng.between(110, 150)))
    draw(edit world, :scoop, [end, end + vec2(12, 0)])
    cells =
      Set.of(List.filled_by(grid.cell_count, cell => cell).filter(cell => world.damp.has(cell)))

    // A scoop across a log makes a mark on each side, and this follows just one.
    if world.marks.all.size > 1 { continue }

    for _ in 0..180 {
      if world.strokes.ended_count() < 10 and rng.chance(0.02) {
        crawlers = world.turtles.crawlers.filter(one => one.position().x < end.x)
        to = crawlers.get(rng.below(crawlers.size + 1))?.position() else vec2(0, 0)
        draw(edit world, Tool.all[rng.below(2)], [end, to])
      }

      if rng.chance(0.01) { take_back_all_but_one(edit world) }
      if world.turtles.crawlers.any(one => cells.has(one.journey.cell)) { is_owed = false }
      world.step()
    }

    take_back_all_but_one(edit world)
    if world.turtles.crawlers.any(one => cells.has(one.journey.cell)) { is_owed = false }
    expect run_to(edit world, 16).map(one => one.tick) == (if is_owed { [15 * 60] } else { [] })
    outcomes.add(is_owed)
  }

  expect outcomes.size == 2
}

fn take_back_all_but_one(edit world: World) {
  while world.strokes.ended_count() > 1 { world.undo() }
}

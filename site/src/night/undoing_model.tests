// Compares Undo with a slow model, which lists the strokes that stand and works out the rest anew.
import random
import shading { vec2 }
import ../rules/grid { Cell }
import ../rules/marks { Marks }
import ./finger { Press, Tool }
import ./helpers { clean_world, draw, run_to }
import ./world { World }

data Touch { press: Press, tick: Int }

// The last `recent` of the strokes can be taken back.
data Model { strokes: List<List<Touch>> = [], recent: Int = 0 }

fn Model.check(self, world: World) {
  var last = Map<Cell, Touch>(), marks = Marks()
  for touch in @strokes.flat_map(stroke => stroke) {
    cells = touch.press.fingertip(world.land)
    for cell in cells { last[cell] = touch }
    match touch.press.tool {
      :scoop => marks.scoop(cells, world.land, 0)
      :heap => marks.unmake(cells, world.land)
    }
  }

  expect world.history.count() == @recent
  expect world.moist.ticks_left.count(left => left > 0) == last.size
  for cell, touch in last {
    expect world.moist.ticks_left[cell] == touch.tick + 5 * 60 * 60 - world.ticks
  }

  expect world.scoops.all.map(mark => mark.head) == marks.all.map(mark => mark.head)
}

test "the sand is as damp, and has the same marks, as if undone strokes were never made" (
  seed: u32,
) {
  set_time_limit(4m)
  var rng = random.new(seed), world = clean_world(), model = Model {}
  for _ in 0..50 {
    if rng.chance(0.6) {
      var stroke = List<Touch>()
      tool = Tool.all[rng.below(2)]
      for _ in 0..=rng.below(3) {
        press = Press { tool, at: vec2(F32(rng.between(330, 345)), 73), radius: 3 }
        stroke.push(Touch { press, tick: world.ticks })
        world.touch(press)
        if rng.chance(0.3) { world.step() }
      }

      world.lift()
      model.strokes.push(stroke)
      model.recent = min(model.recent + 1, 10)
    } else {
      world.undo()
      if model.recent > 0 {
        _ = model.strokes.pop()
        model.recent -= 1
      }
    }

    // Several strokes and undos may come between two ticks.
    if rng.chance(0.5) { continue }
    for _ in 0..=rng.below(4) { world.step() }
    model.check(world)
  }
}

// A mark is owed its nest after three seconds, unless a hatchling was in one of its own cells. The
// slips begin at one end of it, so that a heap leaves the other.
test "whatever slips are taken back, a mark wakes just when it would have with none" {
  set_time_limit(4m)
  var start = World(1), rng = random.new(5), outcomes = Set<Bool>()
  run_to(edit start, 12)
  for _ in 0..40 {
    var world = copy start, is_owed = true
    end = vec2(F32(rng.between(100, 350)), F32(rng.between(110, 150)))
    draw(edit world, :scoop, [end, end + vec2(12, 0)])
    cells = Set.of(world.moist.fresh[0].cells)

    // A scoop across a log makes a mark on each side, and this follows just one.
    var made = Marks()
    made.scoop(world.moist.fresh[0].cells, world.land, 0)
    if made.all.size > 1 { continue }

    for _ in 0..180 {
      if world.history.count() < 10 and rng.chance(0.02) {
        crawlers = world.turtles.crawlers.filter(one => one.position().x < end.x)
        to = crawlers.get(rng.below(crawlers.size + 1))?.position() else vec2(0, 0)
        draw(edit world, Tool.all[rng.below(2)], [end, to])
      }

      if rng.chance(0.01) { take_back_all_but_one(edit world) }
      if world.turtles.crawlers.any(one => cells.has(one.journey.cell)) { is_owed = false }
      world.step()
    }

    take_back_all_but_one(edit world)
    if world.turtles.crawlers.any(one => cells.has(one.journey.cell)) { is_owed = false }
    expect run_to(edit world, 16).map(one => one.tick) == (if is_owed { [15 * 60] } else { [] })
    outcomes.add(is_owed)
  }

  expect outcomes.size == 2
}

fn take_back_all_but_one(edit world: World) {
  while world.history.count() > 1 { world.undo() }
}

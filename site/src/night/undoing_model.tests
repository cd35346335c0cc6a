// Compares Undo with a slow model, which lists the strokes that stand and works out the rest anew.
import random
import shading { vec2 }
import ../rules/grid { Cell }
import ../rules/marks { Marks }
import ./finger { Press, Tool }
import ./helpers { clean_world }
import ./world { World }

data Touch { press: Press, tick: Int }

// The last `recent` of the strokes can be taken back.
data Model { strokes: List<List<Touch>> = [], recent: Int = 0 }

fn Model.check(self, world: World) {
  var last = Map<Cell, Touch>(), marks = Marks()
  for touch in @strokes.flat_map(stroke => stroke) {
    cells = touch.press.fingertip(world.land)
    for cell in cells { last[cell] = touch }
    match touch.press.tool {
      :scoop => marks.scoop(cells, world.land, 0)
      :heap => marks.unmake(cells, world.land)
    }
  }

  expect world.strokes.ended_count() == @recent
  expect world.damp.ticks_left.count(left => left > 0) == last.size
  for cell, touch in last {
    expect world.damp.ticks_left[cell] == touch.tick + 5 * 60 * 60 - world.ticks
  }

  expect world.marks.all.map(mark => mark.head) == marks.all.map(mark => mark.head)
}

test "the sand is as damp, and has the same marks, as if undone strokes were never made" (
  seed: u32,
) {
  set_time_limit(4m)
  var rng = random.new(seed), world = clean_world(), model = Model {}
  for _ in 0..50 {
    if rng.chance(0.6) {
      var stroke = List<Touch>()
      tool = Tool.all[rng.below(2)]
      for _ in 0..=rng.below(3) {
        press = Press { tool, at: vec2(F32(rng.between(330, 345)), 73), radius: 3 }
        stroke.push(Touch { press, tick: world.ticks })
        world.touch(press)
        if rng.chance(0.3) { world.step() }
      }

      world.lift()
      model.strokes.push(stroke)
      model.recent = min(model.recent + 1, 10)
    } else {
      world.undo()
      if model.recent > 0 {
        _ = model.strokes.pop()
        model.recent -= 1
      }
    }

    // Several strokes and undos may come between two ticks.
    if rng.chance(0.5) { continue }
    for _ in 0..=rng.below(4) { world.step() }
    model.check(world)
  }
}

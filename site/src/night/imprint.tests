import shading { vec2 }
import ../rules/beaches { at, straight_coast }
import ../rules/damp { Damp }
import ../rules/marks { Marks }
import ./channels { Channels }
import ./finger { Press, Tool }
import ./strokes { Stroke, Strokes }

const land = straight_coast((_, _) => false)

// A beach, and the imprints of the strokes on it.
data Scene {
  beach: Sand = Sand.flat(),
  damp: Damp = Damp(),
  channels: Channels = Channels(),
  strokes: Strokes = Strokes(),
  ticks: Size = 0,
}

fn Scene.drag(edit self, tool: Tool) {
  @strokes.begin(Stroke {
    imprint: Imprint(@beach),
    damp: @damp,
    channels: @channels,
    marks: Marks(),
    began: @ticks,
  })

  for press in (Press { tool, at: vec2(200, 50), radius: 4.5 }).dragged_to(vec2(240, 55)) {
    @strokes.add(press.apply(edit @beach, @channels, land))
    @damp.dampen(press.fingertip(land))
    if tool == :scoop { @channels.remember(press.fingertip(land)) }
  }

  @strokes.end(@ticks)
}

fn Scene.settle(edit self, ticks: Size, is_breezy: Bool) {
  flat = Sand.flat()
  for _ in 0..ticks {
    @ticks += 1
    erosion.settle(edit @beach, flat, @damp, is_breezy, @ticks)
    @strokes.settle(flat, @damp, is_breezy, @ticks, dried_until: @ticks - 1)
  }
}

fn Scene.erase(edit self) {
  (@strokes.take_latest() else panic("there's a stroke")).imprint.erase(edit @beach)
}

// To within a twentieth of a cell.
fn Scene.is_flat(self) -> Bool {
  @beach.heights.all(height => (height - sand.level).abs() <= 50)
}

test "a stroke that's erased at once leaves the sand exactly as it was" {
  var scene = Scene {}
  scene.drag(each(Tool.scoop, Tool.heap))
  before = copy scene.beach
  scene.drag(each(Tool.scoop, Tool.heap))
  expect scene.beach != before
  scene.erase()
  expect scene.beach == before
}

test "nothing's left of a stroke that has slumped and been through six breezes" {
  set_time_limit(2m)
  var scene = Scene {}
  scene.drag(each(Tool.scoop, Tool.heap))
  scene.settle(6 * 360, true)
  expect scene.beach.heights[at(175, 58)] != sand.level
  scene.erase()
  expect scene.is_flat()
}

test "nothing's left of five ridges that were heaped on one another" {
  set_time_limit(2m)
  var scene = Scene {}
  pause = each(0, 200)
  for _ in 0..5 {
    scene.drag(:heap)
    scene.settle(pause, false)
  }

  scene.settle(360, true)
  expect scene.beach.heights[at(220, 46)] > sand.level + 950
  for _ in 0..5 { scene.erase() }
  expect scene.is_flat()
}

test "a ramp that was scrabbled out of a ridge goes with it, and a track beside that stays" {
  var scene = Scene {}
  scene.drag(:heap)
  for row in 44..48 {
    scene.beach.move(at(220, 52), at(220, row), (row - 43) * 150)
  }

  for row in 0..47 { scene.beach.move(at(210, row), at(211, row), 300) }
  scene.erase()
  expect List.filled_by(100, row => scene.beach.heights[at(220, row)]).all(it => it == sand.level)
  for row in 0..42 { expect scene.beach.heights[at(210, row)] == 3700 }

  // Nearer to the ridge, a track's bank can't be told from a ramp.
  for row in 0..33 { expect scene.beach.heights[at(211, row)] == 4300 }
}

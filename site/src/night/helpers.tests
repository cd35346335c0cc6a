// The tools that the tests of a whole world share. Places are a column and a row.
import shading { Vec2, vec2 }
import ../rules/grid { cell_count }
import ../rules/sand { Sand }
import ./colony { Colony }
import ./finger { Press, Tool }
import ./nests { Nest }
import ./tide { Phase, ticks_per_second }
import ./world { World, set_tide, set_turtles }

// ## Worlds to start from

// The first beach with no wild nests, one second into the night.
pub fn clean_world() -> World {
  var world = World(1)
  world.has_wild_nests = false
  run(edit world, seconds: 1)
  world
}

// A narrow hatching has fewer hatchlings, which keeps a test quick.
pub fn narrow_world(seed: Int = 1) -> World {
  var world = World(seed)
  world.nesting_width = 200
  world
}

// One nest, on a beach where no other will be laid and no great wave will come for a while.
pub fn world_with_one_nest(eggs: Size = 300) -> World {
  var world = World(1)
  skip_to_late_in_the_lull(edit world)
  lay(edit world, Nest { center: vec2(225, 95), radius: 3, eggs, age: 0 })
  world
}

pub fn lay(edit world: World, nest: Nest) {
  var turtles = copy world.turtles
  turtles.lay([nest])
  set_turtles(edit world, turtles)
}

// ## The finger

// This is its radius from the widest view.
pub const fingertip: F32 = 4.5

// A place on the first beach that's far from the sea and clear of driftwood.
pub const spot = vec2(343, 73)

// The finger stays in the sand, so the stroke goes on.
pub fn drag(edit world: World, tool: Tool, from: Vec2, to: Vec2, radius: F32 = fingertip) {
  for press in (Press { tool, at: from, radius }).dragged_to(to) { world.touch(press) }
}

// A whole stroke, from each of these corners to the next.
pub fn draw(edit world: World, tool: Tool, corners: [Vec2]) {
  for k in 1..corners.size { drag(edit world, tool, corners[k - 1], corners[k]) }
  world.lift()
}

pub fn tap(edit world: World, tool: Tool, at: Vec2) {
  for _ in 0..4 { world.touch(Press { tool, at, radius: fingertip }) }
  world.lift()
}

pub fn hold(edit world: World, tool: Tool, at: Vec2, seconds: Int) {
  for _ in 0..seconds * 15 {
    world.touch(Press { tool, at, radius: fingertip })
    run(edit world, ticks: 4)
  }

  world.lift()
}

// ## Time

// `tick` is how many had gone by when the nest woke.
pub data Waking { tick: Int, at: Vec2 }

// To the nearest second.
pub fn seconds_of(wakings: [Waking]) -> List<Int> { wakings.map(one => (one.tick + 30) / 60) }

// The column and the row of each one's cell, from west to east.
pub fn places_of(wakings: [Waking]) -> List<(Int, Int)> {
  wakings.map(one => (one.at.x.to_int_clamped(), one.at.y.to_int_clamped())).sorted()
}

// Plays for this long, and returns the nests that woke.
pub fn run(edit world: World, seconds: Int = 0, ticks: Int = 0) -> ignorable List<Waking> {
  var found = List<Waking>()
  for _ in 0..seconds * ticks_per_second + ticks {
    (tick, was_calm) = (world.ticks, world.tide.is_calm())
    world.step()
    for nest in world.turtles.nests {
      if not nest.is_woken or nest.age != 1 - nests.swelling_ticks { continue }
      expect nest.eggs == 300 and was_calm and world.turtles.waiting() <= 12_000
      found.push(Waking { tick, at: nest.center })
    }
  }

  found
}

// Plays until the night is this old.
pub fn run_to(edit world: World, seconds: Int) -> ignorable List<Waking> {
  run(edit world, ticks: seconds * ticks_per_second - world.ticks)
}

pub fn run_until(edit world: World, phase: Phase) {
  while world.tide.phase != phase { world.step() }
}

// Holds the tide still, so that the hatchlings get no help from it.
pub fn run_without_tide(edit world: World, seconds: Int) {
  still = copy world.tide
  for _ in 0..seconds * ticks_per_second {
    world.step()
    set_tide(edit world, still)
  }
}

// Takes away each nest as it wakes, so that the sand has no tracks.
pub fn run_without_tracks(edit world: World, ticks: Int) {
  for _ in 0..ticks {
    world.step()
    if world.turtles.waiting() > 0 { set_turtles(edit world, Colony()) }
  }
}

// Moves only the tide on, by twenty seconds. No wild nest is laid so late in a lull.
pub fn skip_to_late_in_the_lull(edit world: World) {
  var later = copy world.tide
  for _ in 0..20 * ticks_per_second { later.step() }
  set_tide(edit world, later)
}

// ## Measures

pub fn eggs_laid(world: World) -> Int { world.turtles.waiting() + world.turtles.home }

pub fn is_dry(world: World) -> Bool { world.damp.ticks_left.all(left => left == 0) }

pub fn has_pit(world: World, at: Vec2) -> Bool {
  cell = grid.cell_at(at)
  world.beach.heights[cell] < world.scenery.heights()[cell] - 500
}

// The most grains by which any cell differs.
pub fn unlikeness(a: Sand, b: Sand) -> Int {
  List.filled_by(cell_count, cell => (a.heights[cell] - b.heights[cell]).abs()).max() else 0
}

// Whole nights, from their first tick.
import shading { vec2 }
import ./helpers { drag, narrow_world, run }

// Only this file may write a World's fields, so other tests rig one through these.
pub fn set_beach(edit world: World, beach: Sand) { world.beach = beach }
pub fn set_marks(edit world: World, marks: Marks) { world.marks = marks }
pub fn set_tide(edit world: World, tide: Tide) { world.tide = tide }
pub fn set_turtles(edit world: World, turtles: Colony) { world.turtles = turtles }

// How many cells are lit in the top half of the beach, where no swash reaches.
fn lit_inland(world: World) -> Int {
  world.glow.glows[..112 * grid.columns].count(glow => glow > 0)
}

test "thousands hatch, a wave lights their tracks, and the backwash takes the stragglers" {
  set_time_limit(120s)
  var world = narrow_world()
  run(edit world, seconds: 15)
  expect world.turtles.crawlers.size > 2000 and world.turtles.home < 100

  run(edit world, seconds: 15)
  expect lit_inland(world) == 0

  run(edit world, seconds: 9)
  expect world.tide.phase == :flooding
  expect 2000 < lit_inland(world) < 8000
  stragglers = world.turtles.crawlers.size
  expect stragglers > 100

  while not world.tide.is_calm() { world.step() }
  expect world.turtles.crawlers.size < stragglers / 10
  expect lit_inland(world) > 2000
}

test "the beach doesn't stand empty in the longest lull" {
  set_time_limit(120s)
  var world = narrow_world()
  world.set_lull(60)
  for _ in 0..12 {
    run(edit world, seconds: 5)
    expect world.turtles.crawlers.size > 300
  }
}

// One number that depends on all of the sand, the light and the hatchlings. The tests below pin it,
// so that a change in how a night plays can't go unnoticed.
fn fingerprint(world: World) -> Int {
  cells = world.turtles.crawlers.map(one => Int(one.journey.cell))
  var sum = world.turtles.home + world.turtles.waiting()
  for height in world.beach.heights { sum = (sum * 31 + height) % 1_000_000_007 }
  for glow in world.glow.glows { sum = (sum * 31 + glow) % 1_000_000_007 }
  for cell in cells { sum = (sum * 31 + cell) % 1_000_000_007 }
  sum
}

// Each night has had a wave, a breeze and a hatching.
test "an untouched night plays just as it always has" {
  set_time_limit(4m)
  (seed, lull, seconds, expected) = each((1, 30, 60, 827683493), (5, 60, 90, 633661589))
  var world = World(seed)
  world.set_lull(lull)
  run(edit world, seconds)
  expect fingerprint(world) == expected
}

test "a night with strokes but no Undo plays just as it always has" {
  set_time_limit(4m)
  (even, odd, expected) = each(
    (finger.Tool.scoop, finger.Tool.scoop, 553465430),
    (finger.Tool.heap, finger.Tool.heap, 853922983),
    (finger.Tool.scoop, finger.Tool.heap, 681404313),
  )

  var world = narrow_world(), rng = random.new(3)
  for k in 0..14 {
    from = vec2(F32(rng.between(100, 350)), F32(rng.between(30, 180)))
    drag(edit world, [even, odd][k % 2], from, from.mix(vec2(224, 100), F32(k) / 12), radius: 4)
    world.lift()
    run(edit world, seconds: k % 3 * 4)
  }

  run(edit world, seconds: 10)
  expect fingerprint(world) == expected
}

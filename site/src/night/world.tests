// A narrow hatching has fewer hatchlings, which keeps these tests quick.
fn narrow_world(seed: Int = 1) -> World {
  var world = World(seed)
  world.nesting_width = 200
  world
}

fn run(edit world: World, seconds: Int) {
  for _ in 0..seconds * ticks_per_second { world.step() }
}

// How many cells are lit in the top half of the beach, where no swash reaches.
fn lit_inland(world: World) -> Int {
  world.glow.glows[..112 * grid.columns].count(glow => glow > 0)
}

test "thousands hatch, a wave lights their tracks, and the backwash takes the stragglers" {
  set_time_limit(120s)
  var world = narrow_world()
  run(edit world, 15)
  expect world.turtles.crawlers.size > 2000 and world.turtles.home < 100

  run(edit world, 15)
  expect lit_inland(world) == 0

  run(edit world, 9)
  expect world.sea.phase == :flooding
  expect 2000 < lit_inland(world) < 8000
  stragglers = world.turtles.crawlers.size
  expect stragglers > 100

  while not world.sea.is_calm() { world.step() }
  expect world.turtles.crawlers.size < stragglers / 10
  expect lit_inland(world) > 2000
}

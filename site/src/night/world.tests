import shading { vec2 }
import ../rules/water { groove_level }
import ./helpers {
  drag, fingertip, is_dry, lay, narrow_world, run, run_until, run_without_tide, run_without_tracks,
  skip_to_late_in_the_lull, unlikeness, world_with_one_nest,
}

// Only this file may write a World's fields, so other tests rig one through these.
pub fn set_beach(edit world: World, beach: Sand) { world.beach = beach }
pub fn set_marks(edit world: World, marks: Marks) { world.scoops = marks }
pub fn set_tide(edit world: World, tide: Tide) { world.sea = tide }
pub fn set_turtles(edit world: World, turtles: Colony) { world.turtles = turtles }

// How many cells are lit in the top half of the beach, where no swash reaches.
fn lit_inland(world: World) -> Int {
  world.glow.glows[..112 * grid.columns].count(glow => glow > 0)
}

test "thousands hatch, a wave lights their tracks, and the backwash takes the stragglers" {
  set_time_limit(120s)
  var world = narrow_world()
  run(edit world, seconds: 15)
  expect world.turtles.crawlers.size > 2000 and world.turtles.home < 100

  run(edit world, seconds: 15)
  expect lit_inland(world) == 0

  run(edit world, seconds: 9)
  expect world.sea.phase == :flooding
  expect 2000 < lit_inland(world) < 8000
  stragglers = world.turtles.crawlers.size
  expect stragglers > 100

  while not world.sea.is_calm() { world.step() }
  expect world.turtles.crawlers.size < stragglers / 10
  expect lit_inland(world) > 2000
}

test "a mound that's heaped in a hollow can be scooped away again" {
  var world = World(1)
  at = vec2(240, 74)
  for _ in 0..4 { world.touch(Press { tool: :heap, at, radius: fingertip }) }
  expect world.beach.heights[grid.cell_at(at)] > water.highest_level

  for _ in 0..10 { world.touch(Press { tool: :scoop, at, radius: fingertip }) }
  expect world.beach.heights[grid.cell_at(at)] < groove_level
}

// A channel of about 730 cells, which winds across the beach and back. It returns the far end.
fn dig_long_channel(edit world: World) -> Cell {
  bends =
    [(380, 185), (380, 160), (60, 160), (60, 60), (380, 60)].map(((x, y)) => vec2(F32(x), F32(y)))
  for k in 1..bends.size { drag(edit world, :scoop, bends[k - 1], bends[k], radius: 4) }
  grid.cell_at(bends[bends.size - 1])
}

test "a great wave lights a long, winding channel to its end" {
  set_time_limit(120s)
  var world = World(1)
  end = dig_long_channel(edit world)
  world.call_wave()
  run_until(edit world, :backwash)
  expect world.glow.glows[end] > 0
}

test "every hatchling gets past a trench and a wall that cross the whole beach" {
  set_time_limit(120s)
  var world = world_with_one_nest()
  for _ in 0..3 {
    drag(edit world, :scoop, vec2(0, 138), vec2(448, 138), radius: 4)
  }

  for _ in 0..3 {
    drag(edit world, :heap, vec2(0, 150), vec2(448, 150), radius: 4)
  }

  // The trench wakes a nest of its own. Each hatchling has two minutes from when it hatches.
  var hatched_by = List<Int>()
  while world.turtles.home < 600 {
    run_without_tide(edit world, 1)
    hatched_by.push(world.turtles.hatched)
    if hatched_by.size == 12 { expect world.turtles.home == 0 }
    if hatched_by.size >= 120 {
      expect world.turtles.crawlers.all(one => one.number > hatched_by[hatched_by.size - 120])
    }
  }

  expect world.turtles.waiting() == 0
}

test "a ridge turns the stream aside" {
  set_time_limit(120s)
  var open = world_with_one_nest(), dammed = world_with_one_nest()
  drag(edit dammed, :heap, vec2(245, 108), vec2(205, 130), radius: 4)
  run_without_tide(edit open, 9)
  run_without_tide(edit dammed, 9)
  expect crawlers_beyond_ridge(open) > 50
  expect crawlers_beyond_ridge(dammed) < crawlers_beyond_ridge(open) / 5
}

fn crawlers_beyond_ridge(world: World) -> Int {
  world.turtles.crawlers.count(
    crawler => crawler.position().x > 215 and 128 < crawler.position().y < 145
  )
}

test "riders that a dam leaves dry aren't carried over it, and get home on foot" {
  set_time_limit(120s)
  var world = World(1)
  drag(edit world, :scoop, vec2(331, 185), vec2(331, 30), radius: 4)
  world.call_wave()
  run(edit world, seconds: 10)
  lay(edit world, nests.Nest { center: vec2(331, 80), radius: 1, eggs: 100, age: 0 })
  run(edit world, seconds: 2)
  expect riders_above(world, 140) > 20 and world.turtles.home == 0

  drag(edit world, :heap, vec2(318, 149), vec2(345, 149), radius: 4)
  for _ in 0..2 { world.step() }  // A rider finishes the stride that it has begun.
  while world.sea.phase == :backwash {
    expect riders_above(world, 151) == 0
    world.step()
  }

  // No nest wakes if the channel is no longer a mark.
  set_marks(edit world, Marks())
  skip_to_late_in_the_lull(edit world)
  run_without_tide(edit world, 45)
  expect world.turtles.home == 100
}

fn riders_above(world: World, row: F32) -> Int {
  world.turtles.crawlers.count(crawler => crawler.gait == :riding and crawler.position().y < row)
}

test "the beach doesn't stand empty in the longest lull" {
  set_time_limit(120s)
  var world = narrow_world()
  world.set_lull(60)
  for _ in 0..12 {
    run(edit world, seconds: 5)
    expect world.turtles.crawlers.size > 300
  }
}

test "on another beach, all of the first hatching gets home despite wild meddling" {
  set_time_limit(4m)
  var world = narrow_world(seed: 7), rng = random.new(7)
  for second in 0..30 {
    from = vec2(F32(rng.between(-20, 468)), F32(rng.between(-20, 244)))
    drag(edit world, finger.Tool.all[second % 2], from, vec2(224, F32(rng.below(224))), radius: 4)
    if second == 20 { world.call_wave() }
    run(edit world, seconds: 1)
  }

  // No breeze takes these walls down, so it may need all of the two minutes.
  first_hatching = world.turtles.hatched
  run(edit world, seconds: 90)
  expect world.turtles.crawlers.all(crawler => crawler.number > first_hatching)
}

// The first beach's sea begins just below this row.
const last_row = 171

// The grooves that lead from a cell toward the sea, without ever turning inland.
fn grooves_from(start: Cell, world: World) -> Set<Cell> {
  var found = Set<Cell>(), waiting: List<Cell> = [start]
  while waiting.pop() is some(cell) {
    is_groove = world.beach.heights[cell] < groove_level and cell / grid.columns <= last_row
    if not is_groove or found.has(cell) { continue }
    found.add(cell)
    waiting.extend([grid.left(cell), grid.right(cell), grid.below(cell)])
  }

  found
}

// How many separate channels cross a row, leaving out the lone tracks that are one cell wide.
fn channels(grooves: Set<Cell>, row: Int) -> Int {
  var count = 0
  for cell in row * grid.columns + 1..(row + 1) * grid.columns - 1 {
    if not grooves.has(cell - 1) and grooves.has(cell) and grooves.has(cell + 1) { count += 1 }
  }

  count
}

test "one tap in a stream's way grows into a branching delta, and a wave lights all of it" {
  set_time_limit(4m)
  at = vec2(F32(each(221, 224, 227, 230)), 120)
  poke = grid.cell_at(at)
  var poked = world_with_one_nest(eggs: 900), unpoked = world_with_one_nest(eggs: 900)
  for _ in 0..4 { poked.touch(Press { tool: :scoop, at, radius: fingertip }) }
  pit = grooves_from(poke, poked)
  expect 10 < pit.size < 40

  run_without_tide(edit poked, 25)
  run_without_tide(edit unpoked, 25)
  delta = grooves_from(poke, poked)
  expect delta.size > 10 * pit.size
  expect channels(delta, last_row) >= 2
  expect List.filled_by(30, k => channels(delta, last_row - k)).any(count => count >= 3)

  // The stream would have worn other grooves without it.
  expect delta.count(cell => unpoked.beach.heights[cell] >= groove_level) > 4 * pit.size

  poked.call_wave()
  run(edit poked, seconds: 7)
  expect poked.flood.is_wet(poke)
  for cell in grooves_from(poke, poked) { expect poked.glow.glows[cell] == light.full_glow }
}

// One number that depends on all of the sand, the light and the hatchlings.
fn fingerprint(world: World) -> Int {
  cells = world.turtles.crawlers.map(one => Int(one.journey.cell))
  var sum = world.turtles.home + world.turtles.waiting()
  for height in world.beach.heights { sum = (sum * 31 + height) % 1_000_000_007 }
  for glow in world.glow.glows { sum = (sum * 31 + glow) % 1_000_000_007 }
  for cell in cells { sum = (sum * 31 + cell) % 1_000_000_007 }
  sum
}

// These were recorded before there were marks. Each night has had a wave, a breeze and a hatching.
test "an untouched night plays just as it always has" {
  set_time_limit(4m)
  (seed, lull, seconds, expected) = each((1, 30, 60, 827683493), (5, 60, 90, 633661589))
  var world = World(seed)
  world.set_lull(lull)
  run(edit world, seconds: seconds)
  expect fingerprint(world) == expected
}

// Those with one tool were recorded before a heap left a channel's banks standing.
test "a night with strokes but no Undo plays just as it always has" {
  set_time_limit(4m)
  (even, odd, expected) = each(
    (finger.Tool.scoop, finger.Tool.scoop, 553465430),
    (finger.Tool.heap, finger.Tool.heap, 853922983),
    (finger.Tool.scoop, finger.Tool.heap, 681404313),
  )

  var world = narrow_world(), rng = random.new(3)
  for k in 0..14 {
    from = vec2(F32(rng.between(100, 350)), F32(rng.between(30, 180)))
    drag(edit world, [even, odd][k % 2], from, from.mix(vec2(224, 100), F32(k) / 12), radius: 4)
    world.lift()
    run(edit world, seconds: k % 3 * 4)
  }

  run(edit world, seconds: 10)
  expect fingerprint(world) == expected
}

// The last night has all of the strokes that stand, and each of the others has one fewer than the
// next. Every other seed crowds them on the waterline.
test "with no tracks, Undo leaves the beach that there would have been without the stroke" {
  set_time_limit(10m)
  seed = each(0..6)
  var rng = random.new(seed), nights: List<World> = [World(seed)]
  nights[0].has_wild_nests = false
  nights[0].set_lull(10)
  middle = vec2(F32(rng.between(40, 400)), F32(rng.between(20, 140)))
  corner = if seed % 2 == 0 { middle } else { vec2(middle.x, 155) }
  for turn in 0..14 {
    if turn < 7 and (nights.size < 3 or rng.chance(0.7)) {
      nights.push(copy nights[nights.size - 1])
      tool = if rng.chance(0.7) { finger.Tool.heap } else { finger.Tool.scoop }
      from = corner + vec2(F32(rng.below(25)), F32(rng.below(25)))
      to = corner + vec2(F32(rng.below(25)), F32(rng.below(25)))
      if rng.chance(0.5) {
        drag(edit nights[nights.size - 1], tool, from, to, radius: 4)
      }

      for _ in 0..=rng.below(50) {
        nights[nights.size - 1].touch(Press { tool, at: to, radius: fingertip })
        for edit night in nights { run_without_tracks(edit night, 4) }
      }

      nights[nights.size - 1].lift()
    } else {
      without = nights.remove(nights.size - 2)
      edit night = nights[nights.size - 1]
      night.undo()
      expect unlikeness(night.beach, without.beach) == 0
    }

    if nights.size == 1 { break }
    pause = rng.below(15 * ticks_per_second)
    for edit night in nights { run_without_tracks(edit night, pause) }
  }
}

test "a ridge dams a channel that has dried" {
  set_time_limit(4m)
  var world = World(1)
  world.has_wild_nests = false
  drag(edit world, :scoop, vec2(420, 190), vec2(420, 65), radius: 4)
  drag(edit world, :scoop, vec2(420, 65), vec2(270, 65), radius: 4)
  world.lift()
  run_without_tracks(edit world, 301 * ticks_per_second)

  expect is_dry(world)
  drag(edit world, :heap, vec2(325, 57), vec2(325, 73), radius: 4)
  world.call_wave()
  while not world.sea.is_racing() { world.step() }
  run(edit world, seconds: 3)
  expect world.flood.is_wet(65 * grid.columns + 331)
  for column in 265..=325 { expect not world.flood.is_wet(65 * grid.columns + column) }
}

test "a heap doesn't take its own moat for a channel, where an old one has filled in" {
  var fresh = World(1), filled = World(1)
  (from, to) = (vec2(320, 60), vec2(350, 60))
  drag(edit filled, :scoop, from + vec2(0, 9), to + vec2(0, 9), radius: 4)
  set_beach(edit filled, fresh.beach)
  drag(edit filled, :heap, from, to, radius: 4)
  drag(edit fresh, :heap, from, to, radius: 4)
  expect filled.beach == fresh.beach
}

// Ridges that are heaped across channels on clean sand, before a wave. dams_in_a_wave.tests has
// those that are heaped during one.
import math { tau }
import random { Rng }
import shading { Vec2, direction, vec2 }
import ../rules/grid
import ./finger { Press }
import ./helpers { clean_world, drag, draw, fingertip, is_dry, run, run_without_tracks }
import ./landscape { between }
import ./tide { ticks_per_second }
import ./world { World }

fn flood(edit world: World) {
  world.call_wave()
  while not world.tide.is_calm() { world.step() }
}

fn is_lit(world: World, at: Vec2) -> Bool { world.glow.glows[grid.cell_at(at)] > 0 }

test "a ridge dams a channel that runs along the beach" {
  set_time_limit(2m)
  var world = clean_world()
  draw(edit world, :scoop, [vec2(420, 190), vec2(420, 65), vec2(270, 65)])
  (from, to) = each((F32(50), F32(80)), (80, 50), (57, 73), (73, 57))
  draw(edit world, :heap, [vec2(325, from), vec2(325, to)])
  flood(edit world)
  expect is_lit(world, vec2(331, 65))
  for column in 265..320 { expect not is_lit(world, vec2(F32(column), 65)) }
}

test "a ridge dams a channel that runs back down the beach at a slant" {
  set_time_limit(2m)
  var world = clean_world()
  draw(edit world, :scoop, [vec2(420, 190), vec2(420, 50), vec2(320, 70)])
  has_ridge = each(true, false)
  if has_ridge { draw(edit world, :heap, [vec2(367, 45), vec2(373, 75)]) }
  flood(edit world)
  expect is_lit(world, vec2(378, 58)) and is_lit(world, vec2(320, 70)) != has_ridge
}

// A drag that may be drawn in short, wavering moves, and may rest for a while at each end.
fn heap_by_hand(edit world: World, from: Vec2, to: Vec2, edit rng: Rng) {
  (moves, resting) = ([1, 8, 60][rng.below(3)], [0, 0, 4, 15][rng.below(4)])
  var press = Press { tool: :heap, at: from, radius: fingertip }
  for _ in 0..resting { world.touch(press) }
  for k in 1..=moves {
    waver = if k < moves { direction(between(edit rng, 0, tau)) * 0.3 } else { Vec2.zero() }
    next = from.mix(to, F32(k) / F32(moves)) + waver
    for part in press.dragged_to(next) { world.touch(part) }
    press.at = next
  }

  for _ in 0..resting { world.touch(press) }
  world.lift()
}

// Digs a straight channel through `middle`, and leads the sea to its near end from one side.
fn dig_through(edit world: World, middle: Vec2, way: Vec2) {
  near = middle - way * 25
  aside = near.x + (if way.x > 0 { -40 } else { 40 })
  draw(edit world, :scoop, [vec2(aside, 195), vec2(aside, near.y), near, middle + way * 25])
}

test "one ridge that's square across a channel stops the light, whichever way either runs" {
  set_time_limit(10m)
  seed = each(1..=3)
  var start = World(seed), rng = random.new(seed), dammed = 0
  start.has_wild_nests = false
  for k in 0..24 {
    way = direction(F32(k) * tau / 24)
    column = between(edit rng, 80, 368)
    lowest = start.scenery.shore.row_at(column) - 28 - max(way.y * 25, 0)
    middle = vec2(column, between(edit rng, 55, lowest))
    across = way.perpendicular() * (if rng.chance(0.5) { 1 } else { -1 })
    ends = [-1, 1].map(side => middle + across * F32(side * [8, 8, 12, 30][rng.below(4)]))
    var open = copy start
    dig_through(edit open, middle, way)
    var closed = copy open
    flood(edit open)

    // Driftwood may stop the light anyway, and a hollow or the swash may take it past the ridge.
    far = middle + way * 25
    if not is_lit(open, far) or [-8, 8].any(side => is_lit(open, middle + across * F32(side))) {
      continue
    }

    heap_by_hand(edit closed, ends[0], ends[1], edit rng)
    flood(edit closed)
    expect is_lit(closed, middle - way * 8)
    for beyond in 0..=25 { expect not is_lit(closed, middle + way * F32(beyond)) }
    dammed += 1
  }

  expect dammed >= 10
}

test "a ridge dams a channel that has dried" {
  set_time_limit(4m)
  var world = World(1)
  world.has_wild_nests = false
  drag(edit world, :scoop, vec2(420, 190), vec2(420, 65), radius: 4)
  drag(edit world, :scoop, vec2(420, 65), vec2(270, 65), radius: 4)
  world.lift()
  run_without_tracks(edit world, 301 * ticks_per_second)

  expect is_dry(world)
  drag(edit world, :heap, vec2(325, 57), vec2(325, 73), radius: 4)
  world.call_wave()
  while not world.tide.is_racing() { world.step() }
  run(edit world, seconds: 3)
  expect world.flood.is_wet(65 * grid.columns + 331)
  for column in 265..=325 { expect not world.flood.is_wet(65 * grid.columns + column) }
}

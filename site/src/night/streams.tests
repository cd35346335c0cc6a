// How a ridge or a pit changes the way that a stream of hatchlings takes.
import shading { vec2 }
import ../rules/grid { Cell }
import ../rules/light
import ../rules/water { groove_level }
import ./finger { Press }
import ./helpers { drag, fingertip, run, run_without_tide, world_with_one_nest }
import ./world { World }

test "a ridge turns the stream aside" {
  set_time_limit(120s)
  var open = world_with_one_nest(), dammed = world_with_one_nest()
  drag(edit dammed, :heap, vec2(245, 108), vec2(205, 130), radius: 4)
  run_without_tide(edit open, 9)
  run_without_tide(edit dammed, 9)
  expect crawlers_beyond_ridge(open) > 50
  expect crawlers_beyond_ridge(dammed) < crawlers_beyond_ridge(open) / 5
}

fn crawlers_beyond_ridge(world: World) -> Int {
  world.turtles.crawlers.count(
    crawler => crawler.position().x > 215 and 128 < crawler.position().y < 145
  )
}

// The first beach's sea begins just below this row.
const last_row = 171

// The grooves that lead from a cell toward the sea, without ever turning inland.
fn grooves_from(start: Cell, world: World) -> Set<Cell> {
  var found = Set<Cell>(), waiting: List<Cell> = [start]
  while waiting.pop() is some(cell) {
    is_groove = world.beach.heights[cell] < groove_level and cell / grid.columns <= last_row
    if not is_groove or found.has(cell) { continue }
    found.add(cell)
    waiting.extend([grid.left(cell), grid.right(cell), grid.below(cell)])
  }

  found
}

// How many separate channels cross a row, leaving out the lone tracks that are one cell wide.
fn channels(grooves: Set<Cell>, row: Int) -> Int {
  var count = 0
  for cell in row * grid.columns + 1..(row + 1) * grid.columns - 1 {
    if not grooves.has(cell - 1) and grooves.has(cell) and grooves.has(cell + 1) { count += 1 }
  }

  count
}

test "one tap in a stream's way grows into a branching delta, and a wave lights all of it" {
  set_time_limit(4m)
  at = vec2(F32(each(221, 224, 227, 230)), 120)
  poke = grid.cell_at(at)
  var poked = world_with_one_nest(eggs: 900), unpoked = world_with_one_nest(eggs: 900)
  for _ in 0..4 { poked.touch(Press { tool: :scoop, at, radius: fingertip }) }
  pit = grooves_from(poke, poked)
  expect 10 < pit.size < 40

  run_without_tide(edit poked, 25)
  run_without_tide(edit unpoked, 25)
  delta = grooves_from(poke, poked)
  expect delta.size > 10 * pit.size
  expect channels(delta, last_row) >= 2
  expect List.filled_by(30, k => channels(delta, last_row - k)).any(count => count >= 3)

  // The stream would have worn other grooves without it.
  expect delta.count(cell => unpoked.beach.heights[cell] >= groove_level) > 4 * pit.size

  poked.call_wave()
  run(edit poked, seconds: 7)
  expect poked.flood.is_wet(poke)
  for cell in grooves_from(poke, poked) { expect poked.glow.glows[cell] == light.full_glow }
}

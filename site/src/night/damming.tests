// Ridges across channels on clean sand, with the widest view's fingertip.
import shading { Vec2, vec2 }
import ../rules/grid
import ./finger { Press }
import ./waking { clean_world, drag, fingertip }
import ./world { World }

// One stroke, round these corners.
fn dig(edit world: World, corners: [Vec2]) {
  for k in 1..corners.size {
    start = Press { tool: :scoop, at: corners[k - 1], radius: fingertip }
    for press in start.dragged_to(corners[k]) { world.touch(press) }
  }

  world.lift()
}

fn flood(edit world: World) {
  world.call_wave()
  while not world.sea.is_calm() { world.step() }
}

fn is_lit(world: World, at: Vec2) -> Bool { world.glow.glows[grid.cell_at(at)] > 0 }

test "a ridge dams a channel that runs along the beach" {
  set_time_limit(2m)
  var world = clean_world()
  dig(edit world, [vec2(420, 190), vec2(420, 65), vec2(270, 65)])
  (from, to) = each((F32(50), F32(80)), (80, 50), (57, 73), (73, 57))
  drag(edit world, :heap, vec2(325, from), vec2(325, to))
  flood(edit world)
  expect is_lit(world, vec2(331, 65))
  for column in 265..320 { expect not is_lit(world, vec2(F32(column), 65)) }
}

test "a ridge dams a channel that runs back down the beach at a slant" {
  set_time_limit(2m)
  var world = clean_world()
  dig(edit world, [vec2(420, 190), vec2(420, 50), vec2(320, 70)])
  has_ridge = each(true, false)
  if has_ridge { drag(edit world, :heap, vec2(367, 45), vec2(373, 75)) }
  flood(edit world)
  expect is_lit(world, vec2(378, 58)) and is_lit(world, vec2(320, 70)) != has_ridge
}

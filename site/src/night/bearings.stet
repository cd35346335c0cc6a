// Which way a hatchling wants to go from each cell. Hatchlings make for the brightest horizon, so
// they all lean toward the moon's path on the water, and their streams join like a tree's branches.
import math { pi }
import shading { Vec2, direction, noise, smoothstep, tanh }
import ../rules/coast { Coast }
import ../rules/grid { Cell, cell_count }

// Where the moon is mirrored in the sea.
pub const moon_column: F32 = 236

pub fn toward_the_moon(land: Coast, seed: F32) -> List<Vec2> {
  List.filled_by(cell_count, cell => {
    point = grid.center(cell)
    bearing = over_open_sand(point, seed)
    is_clear = [1, 2, 3, 5].all(ahead => land.is_open(grid.cell_at(point + bearing * F32(ahead))))
    if is_clear { bearing } else { round_the_wood(cell, land) }
  })
}

// Near the shore the surf outshines the moon, so the lean turns outward and the river fans out.
fn over_open_sand(point: Vec2, seed: F32) -> Vec2 {
  off_path = point.x - moon_column
  lean = 0.65 * tanh(off_path / 24) + 0.45 * tanh(off_path / 140)
  meander = noise(point * 0.04 + seed) + 0.6 * noise(point * 0.1 + seed) - 0.8
  direction(pi / 2 + lean * (1 - 1.8 * smoothstep(135, 168, point.y)) + meander * 1.1)
}

fn round_the_wood(cell: Cell, land: Coast) -> Vec2 {
  var ahead = cell
  for _ in 0..8 { ahead = land.seaward(ahead) }
  (grid.center(ahead) - grid.center(cell)).normalize_or_zero()
}

// How a hatchling picks its way. It likes low ground, which is why grooves deepen, and it dislikes
// a crush, which is why a full groove spills over and branches.
import random { Rng }
import shading { Vec2, direction }
import ../rules/coast { Coast }
import ../rules/grid { Cell }
import ../rules/sand { Sand }
import ../rules/water { Water }
import ./landscape { between }

// What a hatchling can sense but can't change.
pub data Surroundings { land: read Coast, bearings: [Vec2], flood: read Water, is_backwash: Bool }
  where bearings.size == grid.cell_count

// The way that the backwash runs from a wet cell.
pub fn Surroundings.current(self, cell: Cell) -> Vec2 {
  var ahead = cell
  for _ in 0..4 { ahead = @flood.downstream(ahead) }
  (grid.center(ahead) - grid.center(cell)).normalize_or_zero()
}

// A hatchling's point of view. The longer `urge` is, the less it minds the sand and the crowd.
pub data Outlook { at: Vec2, heading: Vec2, urge: Vec2 }

const glances: [Vec2; _] = [
  direction(0), direction(-0.45), direction(0.45), direction(-0.9), direction(0.9),
]

// Looks a few ways ahead, and turns most of the way to the one that's most inviting. `crowd` has
// the number of hatchlings in each cell.
pub fn Outlook.choose_heading(
  self,
  land: Coast,
  beach: Sand,
  crowd: [Size],
  edit rng: Rng,
) -> Vec2 {
  require crowd.size == grid.cell_count

  ahead = @heading.rotate(direction(between(edit rng, -0.25, 0.25)))
  var best = ahead, best_appeal: F32 = -1e9
  for glance in glances {
    way = ahead.rotate(glance)
    appeal = @appeal(way, land, beach, crowd)
    if appeal > best_appeal { (best, best_appeal) = (way, appeal) }
  }

  (ahead + best * 2).normalize_or_zero()
}

fn Outlook.appeal(self, way: Vec2, land: Coast, beach: Sand, crowd: [Size]) -> F32 {
  require crowd.size == grid.cell_count

  (near, far) = (grid.cell_at(@at + way * 1.1), grid.cell_at(@at + way * 2.2))
  height = F32(beach.heights[far]) / sand.grains_per_cell
  wood: F32 = if land.is_open(far) { 0 } else { 3 }
  way.dot(@urge) - height * 1.4 - F32(crowd[near] + crowd[far]) * 0.3 - wood
}

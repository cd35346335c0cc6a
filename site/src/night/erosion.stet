// The ways in which sand moves by itself, and under a hatchling's belly.
import shading { Vec2 }
import ../rules/grid { Cell, columns, rows }
import ../rules/sand { Sand }
import ../rules/water { groove_level }

// Bellies wear a groove no deeper than this.
const groove_floor = sand.level - 1000

// Sand slides down any step that's higher than this.
const steepest_step = 800

// Water can't run between cells that meet only at a corner, so a slanting stride wears a third.
pub fn wear_track(edit beach: Sand, from: Cell, to: Cell, forward: Vec2) {
  if from == to { return }
  wear(edit beach, to, forward)
  corner = from / columns * columns + to % columns
  if corner != from and corner != to { wear(edit beach, corner, forward) }
}

// Ploughs sand out of a cell, and leaves it on the bank at either side. The surface is loose and
// the sand below is packed, so one belly leaves a mark, and it takes hundreds to dig a deep groove.
fn wear(edit beach: Sand, cell: Cell, forward: Vec2) {
  loose = (beach.heights[cell] - groove_floor).clamp(0, 1200) / 100
  grains = loose * loose * loose / 10
  if grains == 0 { return }
  beach.move(cell, bank(beach, cell, forward.perpendicular()), grains)
  beach.move(cell, bank(beach, cell, -forward.perpendicular()), grains)
}

// The lowest cell to one side that isn't a groove, so that one stream doesn't choke another.
fn bank(beach: Sand, cell: Cell, aside: Vec2) -> Cell {
  var lowest = cell, lowest_height: Int = sand.max_height
  for distance in 1..=6 {
    other = grid.cell_at(grid.center(cell) + aside * F32(distance))
    height = beach.heights[other] + distance * 70
    if beach.heights[other] >= groove_level and height < lowest_height {
      (lowest, lowest_height) = (other, height)
    }
  }

  lowest
}

// Each row settles once in this many ticks, which spreads the work out.
const settling_ticks = 16

// Steep sand slumps. In a breeze, whatever differs from the untouched beach is smoothed away too.
pub fn settle(edit beach: Sand, untouched: Sand, is_breezy: Bool, tick: Size) {
  for row in tick % settling_ticks..rows by settling_ticks {
    for cell in row * columns..(row + 1) * columns {
      even_out(edit beach, untouched, is_breezy, cell, grid.right(cell))
      even_out(edit beach, untouched, is_breezy, cell, grid.below(cell))
    }
  }
}

fn even_out(edit beach: Sand, untouched: Sand, is_breezy: Bool, a: Cell, b: Cell) {
  rise = beach.rise(a, b)
  var grains = (rise - rise.clamp(-steepest_step, steepest_step)) / 4
  if is_breezy { grains += (rise - untouched.rise(a, b)) / 5 }
  if grains > 0 { beach.move(b, a, grains) } else if grains < 0 { beach.move(a, b, -grains) }
}

// A channel is a groove that Scoop has dug. A heap leaves its banks standing, since a moat that
// broke into it would lead the light round a dam.
import ../rules/damp { Damp }
import ../rules/grid { Cell, columns, rows }
import ../rules/sand { Sand }
import ../rules/water { groove_level }
import ./erosion { steepest_step }

const bank_width = 3

fn is_channel(cell: Cell, beach: Sand, damp: Damp) -> Bool {
  damp.is_scooped[cell] and beach.heights[cell] < groove_level
}

// It's in a channel, or within three cells of one.
pub spec fn is_bed_or_bank(cell: Cell, beach: Sand, damp: Damp) -> Bool {
  any other: Cell {
    grid.are_within(cell, other, 3) and is_channel(other, beach, damp)
  }
}

// Whether a cell is so near a channel that its bank would go, or slump, if it gave up these grains.
pub fn holds_up_a_bank(cell: Cell, grains: u16, beach: Sand, damp: Damp) -> Bool {
  claim result or not is_bed_or_bank(cell, beach, damp)

  depth = max(groove_level - beach.heights[cell] + grains, 0)
  is_near_channel(cell, bank_width + depth / steepest_step, beach, damp)
}

pub fn is_near_channel(cell: Cell, reach: Size, beach: Sand, damp: Damp) -> Bool {
  claim result or every other: Cell {
    not grid.are_within(cell, other, reach) or not is_channel(other, beach, damp)
  }

  (x, y) = (cell % columns, cell / columns)
  for row in max(y - reach, 0)..min(y + reach + 1, rows) {
    invariant every other: Cell {
      if grid.are_within(cell, other, reach) and other / columns < row {
        not is_channel(other, beach, damp)
      }
    }

    for column in max(x - reach, 0)..min(x + reach + 1, columns) {
      invariant every other: Cell {
        if grid.are_within(cell, other, reach) and other < row * columns + column {
          not is_channel(other, beach, damp)
        }
      }

      if is_channel(row * columns + column, beach, damp) { return true }
    }
  }

  false
}

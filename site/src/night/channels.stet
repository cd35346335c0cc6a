// A channel is a groove that Scoop has dug, damp or dry. A heap leaves its banks standing, since a
// moat that broke into it would lead the light round a dam.
import ../rules/grid { Cell, cell_count, columns, rows }
import ../rules/sand { Sand }
import ../rules/water { groove_level }
import ./erosion { steepest_step }

const bank_width = 3

// The sand's shape can't tell a channel from a track or a moat, so this remembers where Scoop dug.
pub type Channels { is_scooped: List<Bool> } where is_scooped.size == cell_count

pub fn Channels.new() -> Channels { Channels { is_scooped: List.filled(cell_count, false) } }

pub fn Channels.remember(edit self, cells: [Cell]) {
  for cell in cells { @is_scooped[cell] = true }
}

// A heap has taken sand from this cell, so any groove there is its moat and not a channel.
pub fn Channels.forget(edit self, cell: Cell) { @is_scooped[cell] = false }

fn is_channel(cell: Cell, beach: Sand, channels: Channels) -> Bool {
  channels.is_scooped[cell] and beach.heights[cell] < groove_level
}

// It's in a channel, or within three cells of one.
pub spec fn is_bed_or_bank(cell: Cell, beach: Sand, channels: Channels) -> Bool {
  any other: Cell {
    grid.are_within(cell, other, 3) and is_channel(other, beach, channels)
  }
}

// Whether a cell is so near a channel that its bank would go, or slump, if it gave up these grains.
pub fn holds_up_a_bank(cell: Cell, grains: u16, beach: Sand, channels: Channels) -> Bool {
  claim result or not is_bed_or_bank(cell, beach, channels)

  depth = max(groove_level - beach.heights[cell] + grains, 0)
  is_near_channel(cell, bank_width + depth / steepest_step, beach, channels)
}

pub fn is_near_channel(cell: Cell, reach: Size, beach: Sand, channels: Channels) -> Bool {
  claim result or every other: Cell {
    not grid.are_within(cell, other, reach) or not is_channel(other, beach, channels)
  }

  (x, y) = (cell % columns, cell / columns)
  for row in max(y - reach, 0)..min(y + reach + 1, rows) {
    invariant every other: Cell {
      if grid.are_within(cell, other, reach) and other / columns < row {
        not is_channel(other, beach, channels)
      }
    }

    for column in max(x - reach, 0)..min(x + reach + 1, columns) {
      invariant every other: Cell {
        if grid.are_within(cell, other, reach) and other < row * columns + column {
          not is_channel(other, beach, channels)
        }
      }

      if is_channel(row * columns + column, beach, channels) { return true }
    }
  }

  false
}

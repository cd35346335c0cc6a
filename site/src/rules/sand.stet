// The sand, which can be moved about but is never made or lost. Heights are counted in grains, from
// a bed that slopes evenly down to the sea, so an untouched beach is about `level` all over.
import ./grid { Cell, cell_count }

// A pile of this many grains is as high as a cell is wide.
pub const grains_per_cell = 1000
pub const level = 4000
pub const max_height = 12_000

pub type Height = Int where 0 <= it <= max_height

// Other modules can change the sand only by the functions here, so this holds whatever they do.
pub type Sand { pub readonly heights: List<Height> } where heights.size == cell_count
  claim @heights.sum() == level * cell_count

pub fn Sand.flat() -> Sand { Sand { heights: List.filled(cell_count, level) } }

// Moves as many of the grains as one cell has and the other has room for.
pub fn Sand.move(edit self, from: Cell, to: Cell, grains: Size) {
  spec before = old @heights
  spec moved = if from == to { 0 } else { min(grains, min(before[from], max_height - before[to])) }
  claim @heights[from] == before[from] - moved and @heights[to] == before[to] + moved
  claim every cell: Cell { cell == from or cell == to or @heights[cell] == before[cell] }

  amount = min(grains, min(@heights[from], max_height - @heights[to]))
  @heights[from] -= amount
  @heights[to] += amount
}

// Builds the wanted shape out of a flat beach. Any sand that's left over stays in the last rows,
// which are under the sea.
pub fn Sand.shaped(wanted: [Height]) -> Sand {
  require wanted.size == cell_count

  var sand = Sand.flat(), donor = 0
  for cell in 0..cell_count {
    while sand.heights[cell] < wanted[cell] and Cell.of(donor) is some(from) {
      spare = sand.heights[from] - wanted[from]
      if spare > 0 {
        sand.move(from, cell, min(spare, wanted[cell] - sand.heights[cell]))
      } else {
        donor += 1
      }
    }
  }

  sand
}

// On any coast, the last 24 rows are far enough out to sea that their floor doesn't show.
pub const deep_water = cell_count - 24 * grid.columns

// Takes the wanted shape. The floor of the deep water shares out any sand that's left over, and
// gives up any that's lacking.
pub fn Sand.reshape(edit self, take wanted: List<Height>) {
  require wanted.size == cell_count

  var spare = level * cell_count - wanted.sum()
  for cell in reverse 0..cell_count {
    invariant wanted.sum() + spare == level * cell_count

    // The cells that are left can always hold the sand that's left.
    invariant 0 <= wanted[..cell].sum() + spare <= min(max_height * cell, level * cell_count)
    invariant wanted[..cell].sum() + spare >= level * cell_count - max_height * (cell_count - cell)

    share = spare / max(cell + 1 - deep_water, 1)
    height = (wanted[cell] + share).clamp(0, max_height)
    spare -= height - wanted[cell]
    wanted[cell] = height
  }

  @heights = wanted
}

// How far up it is from one cell to another, which is negative if it's down.
pub fn Sand.rise(self, from: Cell, to: Cell) -> Int { @heights[to] - @heights[from] }

pub spec fn Sand.differs_only_near(self, before: Sand, place: Cell, reach: Int) -> Bool {
  every cell: Cell {
    grid.are_within(place, cell, reach) or @heights[cell] == before.heights[cell]
  }
}

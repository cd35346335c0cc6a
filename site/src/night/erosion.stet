// The ways in which sand moves by itself, and under a hatchling's belly.
import shading { Vec2 }
import ../rules/damp { Damp, Drying }
import ../rules/grid { Cell, columns, rows }
import ../rules/sand { Sand }
import ../rules/water { groove_level }

// Bellies wear a groove no deeper than this.
pub const groove_floor = sand.level - 1000

// Sand slides down any step that's higher than this.
pub const steepest_step = 800

const widest_bank = 6

// A belly throws at most this many grains out of a cell, and this many cells from where it was.
pub const most_spoil = 344
pub const farthest_spoil = widest_bank + 1

// Water can't run between cells that meet only at a corner, so a slanting stride wears a third.
pub fn wear_track(edit beach: Sand, from: Cell, to: Cell, forward: Vec2) {
  proved require grid.are_touching(from, to)
  claim beach.differs_only_near(old beach, from, farthest_spoil)
  claim beach.rise(from, to) <= (old beach).rise(from, to) + most_spoil

  if from == to { return }
  wear(edit beach, to, forward)
  corner = from / columns * columns + to % columns
  if corner != from and corner != to { wear(edit beach, corner, forward) }
}

// Ploughs sand out of a cell, and leaves it on the bank at either side. The surface is loose and
// the sand below is packed, so one belly leaves a mark, and it takes hundreds to dig a deep groove.
fn wear(edit beach: Sand, cell: Cell, forward: Vec2) {
  claim beach.differs_only_near(old beach, cell, widest_bank)
  claim beach.heights[cell] <= (old beach).heights[cell]
  claim every other: Cell {
    other == cell or 0 <= beach.heights[other] - (old beach).heights[other] <= most_spoil
  }

  loose = (beach.heights[cell] - groove_floor).clamp(0, 1200) / 100
  grains = loose * loose * loose / 10
  if grains == 0 { return }
  beach.move(cell, bank(beach, cell, forward.perpendicular()), grains)
  beach.move(cell, bank(beach, cell, -forward.perpendicular()), grains)
}

// The lowest cell to one side that isn't a groove, so that one stream doesn't choke another.
fn bank(beach: Sand, cell: Cell, aside: Vec2) -> Cell {
  claim grid.are_within(cell, result, widest_bank)

  var lowest = cell, lowest_height: Int = sand.max_height
  for distance in 1..=widest_bank {
    other = grid.cell_toward(cell, aside * F32(distance), widest_bank)
    height = beach.heights[other] + distance * 70
    if beach.heights[other] >= groove_level and height < lowest_height {
      (lowest, lowest_height) = (other, height)
    }
  }

  lowest
}

// Each row settles once in this many ticks, which spreads the work out.
pub const settling_ticks = 16

// Steep sand slumps. In a breeze, whatever differs from the untouched beach is smoothed away too,
// unless it's damp.
pub fn settle(edit beach: Sand, untouched: Sand, damp: Damp, is_breezy: Bool, tick: Size) {
  for row in tick % settling_ticks..rows by settling_ticks {
    settle_row(edit beach, row, untouched, damp.after(0), is_breezy, tick)
  }
}

// Returns whether any sand slumped.
pub fn settle_row(
  edit beach: Sand,
  row: Size,
  untouched: Sand,
  damp: Drying,
  is_breezy: Bool,
  tick: Size,
) -> ignorable Bool {
  require row < rows

  hop = 6 + tick / settling_ticks * 7 % 30
  var has_slumped = false
  for cell in row * columns..(row + 1) * columns {
    if slump(edit beach, cell, grid.right(cell)) { has_slumped = true }
    if slump(edit beach, cell, grid.below(cell)) { has_slumped = true }
    if is_breezy { blow(edit beach, untouched, damp, cell, hop) }
  }

  has_slumped
}

fn slump(edit beach: Sand, a: Cell, b: Cell) -> Bool {
  rise = beach.rise(a, b)
  if rise.abs() <= steepest_step { return false }
  grains = (rise - rise.clamp(-steepest_step, steepest_step)) / 4
  trade(edit beach, a, b, grains)
  grains != 0
}

// Grains creep to the next cell, and a few fly `hop` cells. Without those, a wide bed would never
// fill in, and the tree would grow fatter all night.
fn blow(edit beach: Sand, untouched: Sand, damp: Drying, cell: Cell, hop: Size) {
  // The breeze never moves damp sand.
  claim every other: Cell {
    if damp.has(other) { beach.heights[other] == (old beach).heights[other] }
  }

  if damp.has(cell) { return }
  downwind = cell + min(hop, columns - 1 - cell % columns)
  drift(edit beach, untouched, damp, cell, grid.right(cell), 6)
  drift(edit beach, untouched, damp, cell, grid.below(cell), 6)
  drift(edit beach, untouched, damp, cell, downwind, 90)
}

inline fn drift(edit beach: Sand, untouched: Sand, damp: Drying, a: Cell, b: Cell, slowness: Int) {
  excess = beach.rise(a, b) - untouched.rise(a, b)
  if excess.abs() >= slowness and not damp.has(b) { trade(edit beach, a, b, excess / slowness) }
}

// Gives grains to `a` from `b`, or the other way if the number is negative.
fn trade(edit beach: Sand, a: Cell, b: Cell, grains: Int) {
  if grains > 0 { beach.move(b, a, grains) } else if grains < 0 { beach.move(a, b, -grains) }
}

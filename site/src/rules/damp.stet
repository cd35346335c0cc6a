// The sand that a fingertip has turned over. It stays damp for a while, and no breeze can move it.
import ./grid { Cell, cell_count }

// This is five minutes.
pub const drying_ticks = 18_000

pub type Dampness = u16 where it <= drying_ticks

// `ticks_left` has how long each cell will stay damp. `longest` spares a dry beach any work.
pub type Damp { pub readonly ticks_left: List<Dampness>, longest: Dampness = 0 }
  where ticks_left.size == cell_count
  claim every cell: Cell { @ticks_left[cell] <= @longest }

pub fn Damp.new() -> Damp {
  claim every cell: Cell { not result.has(cell) }

  Damp { ticks_left: List.filled(cell_count, 0) }
}

pub fn Damp.has(self, cell: Cell) -> Bool { @ticks_left[cell] > 0 }

// These cells have their whole time ahead of them, and the others are as they were.
pub spec fn Damp.has_spread_to(self, before: Damp, cells: [Cell]) -> Bool {
  every cell: Cell {
    @ticks_left[cell] == (if cells.has(cell) { drying_ticks } else { before.ticks_left[cell] })
  }
}

pub fn Damp.dampen(edit self, cells: [Cell]) {
  claim @has_spread_to(old self, cells)

  @longest = drying_ticks
  for cell in cells { @ticks_left[cell] = drying_ticks }
}

// Every damp cell is just one tick nearer to being dry.
pub spec fn Damp.has_aged_from(self, before: Damp) -> Bool {
  every cell: Cell { @ticks_left[cell] == max(before.ticks_left[cell] - 1, 0) }
}

// Moves on by one tick, and returns the cells that have just dried.
pub fn Damp.step(edit self) -> List<Cell> {
  claim @has_aged_from(old self)
  claim every cell: Cell {
    result.has(cell) == ((old self).has(cell) and not @has(cell))
  }

  var dried = List<Cell>()
  if @longest == 0 { return dried }
  @longest -= 1
  for cell, edit left in @ticks_left {
    if left == 1 { dried.push(cell) }
    if left > 0 { left -= 1 }
  }

  dried
}

// ## Looking ahead

// A Damp as it will be after some ticks with no touch. It copies nothing, so the records that are
// kept for Undo can be read on every tick, and are never stepped.
pub type Drying { found: read Damp, ticks: Size }

pub fn Damp.after(self, ticks: Size) -> Drying { Drying { found: self, ticks } }

pub fn Drying.has(self, cell: Cell) -> Bool { @found.ticks_left[cell] > @ticks }

// Copies it out, so that it can be touched again.
pub fn Drying.to_damp(self) -> Damp {
  claim every cell: Cell {
    result.ticks_left[cell] == max(@found.ticks_left[cell] - @ticks, 0)
      and result.has(cell) == @has(cell)
  }

  Damp {
    ticks_left: @found.ticks_left.map(left => u16(max(left - @ticks, 0))),
    longest: u16(max(@found.longest - @ticks, 0)),
  }
}

// Plain beaches for the tests of the rules.
import ./coast { Coast, Ground }
import ./grid { Cell, cell_count, columns }
import ./sand { Height, Sand }

pub const shore_row = 100

pub fn at(column: Int, row: Int) -> Cell { row * columns + column }

// A straight shore, with driftwood wherever `is_wood(column, row)` says.
pub fn straight_coast(is_wood: fn(Int, Int) -> Bool) -> Coast {
  Coast(List<Ground>.filled_by(cell_count, cell => {
    (column, row) = (cell % columns, cell / columns)
    if row >= shore_row { :sea } else if is_wood(column, row) { :driftwood } else { :beach }
  }))
}

// The beach's sand is `height(column, row)` high, and the sea floor makes up the difference.
pub fn sand_of(height: fn(Int, Int) -> Height) -> Sand {
  Sand.shaped(List<Height>.filled_by(cell_count, cell => {
    (column, row) = (cell % columns, cell / columns)
    if row <= shore_row { height(column, row) } else if row < 120 { sand.max_height } else { 0 }
  }))
}

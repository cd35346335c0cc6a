// The beach is a grid of square cells, numbered in rows from the top left. The dunes are at the
// top and the sea is at the bottom. All distances in the program are measured in cells.
import shading { Vec2, vec2 }

pub const columns = 448
pub const rows = 224
pub const cell_count = columns * rows
pub const size = vec2(F32(columns), F32(rows))

pub type Cell = Int where 0 <= it < cell_count

// The cell that a point is in. Past an edge, it's the nearest cell inside.
pub fn cell_at(point: Vec2) -> Cell {
  point.y.to_int_clamped(0, rows - 1) * columns + point.x.to_int_clamped(0, columns - 1)
}

pub fn center(cell: Cell) -> Vec2 { vec2(F32(cell % columns) + 0.5, F32(cell / columns) + 0.5) }

pub proof fn center_is_inside(cell: Cell) {
  claim cell_at(center(cell)) == cell

  prove every column in 0..columns { (F32(column) + 0.5).to_int_clamped(0, columns - 1) == column }
}

// The cell that's `offset` from this one's center, or the nearest to that within `reach`.
pub inline fn cell_toward(cell: Cell, offset: Vec2, reach: u8) -> Cell {
  claim are_within(cell, result, reach)

  (point, column, row) = (center(cell) + offset, cell % columns, cell / columns)
  point.y.to_int_clamped(max(row - reach, 0), min(row + reach, rows - 1)) * columns
    + point.x.to_int_clamped(max(column - reach, 0), min(column + reach, columns - 1))
}

// Whether a point is in a cell, or at most `margin` beyond its sides.
pub fn holds(cell: Cell, point: Vec2, margin: F32 = 0) -> Bool {
  (x, y) = (F32(cell % columns), F32(cell / columns))
  x - margin <= point.x <= x + 1 + margin and y - margin <= point.y <= y + 1 + margin
}

// These four give the cell itself where the grid ends, so nothing wraps around or falls off.
pub fn above(cell: Cell) -> Cell {
  if cell < columns { cell } else { cell - columns }
}

pub fn below(cell: Cell) -> Cell {
  if cell >= cell_count - columns { cell } else { cell + columns }
}

pub fn left(cell: Cell) -> Cell {
  if cell % columns == 0 { cell } else { cell - 1 }
}

pub fn right(cell: Cell) -> Cell {
  if cell % columns == columns - 1 { cell } else { cell + 1 }
}

pub fn sides(cell: Cell) -> [Cell; 4] { [below(cell), left(cell), right(cell), above(cell)] }

pub proof fn sides_are_mutual(cell: Cell) {
  claim every side in sides(cell) { sides(side).has(cell) }
}

// Whether two cells are the same, or meet at a side or a corner.
pub fn are_touching(a: Cell, b: Cell) -> Bool {
  (a % columns - b % columns).abs() <= 1 and (a / columns - b / columns).abs() <= 1
}

// Whether two cells are at most this many columns apart, and at most this many rows.
pub spec fn are_within(a: Cell, b: Cell, reach: Int) -> Bool {
  (a % columns - b % columns).abs() <= reach and (a / columns - b / columns).abs() <= reach
}

pub proof fn nearly_holds(a: Cell, b: Cell, point: Vec2) {
  require are_touching(a, b) and holds(a, point)
  claim holds(b, point, margin: 1.001)
}

// Of the four cells beside this one, the one that has the least value.
pub fn least_beside(cell: Cell, values: [Int]) -> Cell {
  require values.size == cell_count
  claim sides(cell).has(result) and are_touching(cell, result)
  claim every side in sides(cell) { values[result] <= values[side] }

  var least = below(cell)
  if values[left(cell)] < values[least] { least = left(cell) }
  if values[right(cell)] < values[least] { least = right(cell) }
  if values[above(cell)] < values[least] { least = above(cell) }
  least
}

// Whether one of the four cells beside this one has a smaller value than it does.
pub fn has_less_beside(cell: Cell, values: [Int]) -> Bool {
  require values.size == cell_count

  here = values[cell]
  values[below(cell)] < here
    or values[left(cell)] < here
    or values[right(cell)] < here
    or values[above(cell)] < here
}

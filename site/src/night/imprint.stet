// What one stroke has done to the sand. That doesn't stay where the finger put it: a heap slumps,
// and a breeze draws a moat out for dozens of cells. So this keeps two beaches that slump and are
// blown as the real one is, one with the stroke and one without. No hatchling or later stroke comes
// to either, so they differ wherever its sand has got to.
import ../rules/damp { Drying }
import ../rules/grid { cell_count, columns, rows }
import ../rules/sand { Height, Sand }
import ./erosion { settle_row }
import ./finger { Move }

// `is_moved` says which cells the finger itself took from or gave to, and `is_loose` which rows may
// have yet to slump.
pub type Imprint { before: Sand, after: Sand, is_moved: List<Bool>, is_loose: List<Bool> }
  where is_moved.size == cell_count and is_loose.size == rows

pub fn Imprint.new(beach: Sand) -> Imprint {
  Imprint {
    before: beach,
    after: beach,
    is_moved: List.filled(cell_count, false),
    is_loose: List.filled(rows, true),
  }
}

pub fn Imprint.add(edit self, moves: [Move]) {
  for move in moves {
    @after.move(move.from, move.to, move.grains)
    for cell in [move.from, move.to] {
      @is_moved[cell] = true
      @loosen(cell / columns)
    }
  }
}

fn Imprint.loosen(edit self, row: Size) {
  for near in max(row - 1, 0)..min(row + 2, rows) { @is_loose[near] = true }
}

// Settles a row of both beaches as the real one's is, each with the dampness that it would have. A
// row where nothing can move is passed over, or ten strokes would double the cost of a tick.
pub fn Imprint.settle(
  edit self,
  row: Size,
  untouched: Sand,
  damp_before: Drying,
  damp_after: Drying,
  is_blown: Bool,
  tick: Size,
) {
  require row < rows

  if not replace(edit @is_loose[row], false) and not is_blown { return }
  has_slumped = [
    settle_row(edit @before, row, untouched, damp_before, is_blown, tick),
    settle_row(edit @after, row, untouched, damp_after, is_blown, tick),
  ]

  if is_blown or has_slumped.has(true) { @loosen(row) }
}

// A row trades sand with the next one too.
pub fn Imprint.differs_in(self, row: Size) -> Bool {
  require row < rows

  (first, end) = (row * columns, min(row + 2, rows) * columns)
  @before.heights[first..end] != @after.heights[first..end]
}

// Puts back each cell that the finger moved. Any other goes back only by as much as could be the
// stroke's doing, so that it keeps its tracks.
pub fn Imprint.erase(self, edit beach: Sand) {
  (raised, lowered) = (scattered(@after, @before), scattered(@before, @after))
  beach.reshape(List<Height>.filled_by(cell_count, cell => {
    (was, now) = (@before.heights[cell], beach.heights[cell])
    if @is_moved[cell] { was } else { was.clamp(now - raised[cell], now + lowered[cell]) }
  }))
}

// How far one beach stands above another, with a skirt round that for the sand that hatchlings have
// scrabbled down and ploughed aside.
fn scattered(upper: Sand, lower: Sand) -> List<Height> {
  var most = List<Height>.filled_by(cell_count, cell => {
    max(upper.heights[cell] - lower.heights[cell], 0)
  })

  for cell in 0..cell_count {
    most[cell] = max(most[cell], skirt(max(most[grid.above(cell)], most[grid.left(cell)])))
  }

  for cell in reverse 0..cell_count {
    most[cell] = max(most[cell], skirt(max(most[grid.below(cell)], most[grid.right(cell)])))
  }

  most
}

// A skirt's height one cell farther out. A pit's ends within 12 cells, and any within 22.
fn skirt(height: Height) -> Height { max(height * 4 / 5 - 20, 0) }

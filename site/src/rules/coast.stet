// What never moves: where the sea and the driftwood are, and the shortest way round the wood.
import ./grid { Cell, cell_count }

pub type Ground = sea | beach | driftwood

// No way to the sea is this long, so it marks the cells that have none.
pub const no_way = cell_count

// `steps` says how many cells lie between each cell and the sea.
pub type Coast { pub readonly steps: List<Int> } where steps.size == cell_count
  claim every cell: Cell { 0 <= @steps[cell] <= no_way }
  // There are no dead ends: every open cell of the beach is beside one that's nearer the sea.
  claim every cell: Cell {
    if 0 < @steps[cell] < no_way { grid.has_less_beside(cell, @steps) }
  }

// Searches outward from the sea. A pocket of beach that driftwood seals off counts as driftwood.
pub fn Coast.new(ground: [Ground]) -> Coast {
  require ground.size == cell_count
  claim every cell: Cell { result.is_sea(cell) == (ground[cell] == :sea) }
  claim every cell: Cell {
    if ground[cell] == :driftwood { not result.is_open(cell) }
  }

  var steps: List<Int> = ground.map(kind => if kind == :sea { 0 } else { no_way })
  var waiting = Deque<Cell>()
  for cell in 0..cell_count {
    if ground[cell] == :sea { waiting.push_back(cell) }
  }

  while waiting.pop_front() is some(reached) {
    for cell in [
      grid.above(reached),
      grid.left(reached),
      grid.right(reached),
      grid.below(reached),
    ] {
      through_nearest = steps[grid.least_beside(cell, steps)] + 1
      if ground[cell] == :beach and through_nearest < steps[cell] {
        steps[cell] = through_nearest
        waiting.push_back(cell)
      }
    }
  }

  Coast { steps }
}

pub fn Coast.is_sea(self, cell: Cell) -> Bool { @steps[cell] == 0 }

// Whether water or a hatchling can be here.
pub fn Coast.is_open(self, cell: Cell) -> Bool { @steps[cell] < no_way }

// The next cell on a shortest way to the sea. In the sea, it's the cell itself.
pub fn Coast.seaward(self, cell: Cell) -> Cell {
  claim grid.are_touching(cell, result)
  claim if @is_open(cell) and not @is_sea(cell) { @steps[result] < @steps[cell] }
  claim @steps[result] <= @steps[cell]

  least = grid.least_beside(cell, @steps)
  if @steps[least] < @steps[cell] { least } else { cell }
}

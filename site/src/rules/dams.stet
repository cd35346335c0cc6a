// The three steps by which water gives way to a ridge that has risen under it. They work on a
// Water's arrivals. After the first, they visit only the water that came by way of the ridge.
import ./grid { Cell, cell_count, sides }
import ./sand { Sand }
import ./water { Tick, dry, highest_level, longest_detour }

// Dries the beach wherever it's higher than any wave, and returns the cells that it dried.
pub fn dry_ridges(beach: Sand, edit arrivals: [Int]) -> List<Cell> {
  require arrivals.size == cell_count
  spec before = old arrivals
  claim has_dried(result, before, arrivals)
  claim every cell: Cell {
    result.has(cell) == (0 < before[cell] < dry and beach.heights[cell] >= highest_level)
  }

  var dried = List<Cell>()
  for cell, height in beach.heights {
    if height >= highest_level and 0 < arrivals[cell] < dry {
      arrivals[cell] = dry
      dried.push(cell)
    }
  }

  dried
}

// Dries all the water whose way back to the sea led over the ridges, and returns its cells.
pub fn dry_behind(take ridges: List<Cell>, edit arrivals: [Int]) -> List<Cell> {
  require arrivals.size == cell_count
  proved require every other: Cell {
    if is_stranded(other, arrivals) { is_beside(other, ridges) }
  }

  claim has_dried(result, old arrivals, arrivals)
  claim every cell: Cell { not is_stranded(cell, arrivals) }

  var dried = List<Cell>(), waiting = ridges
  while waiting.pop() is some(gone) {
    // Water can be stranded only beside a cell that has just dried, so none is missed.
    invariant every other: Cell {
      if is_stranded(other, arrivals) { is_beside(other, waiting) }
    }

    decreases arrivals.count(arrival => arrival != dry) + waiting.size

    spec work = arrivals.count(arrival => arrival != dry) + waiting.size
    for k, cell in sides(gone) {
      invariant arrivals.count(arrival => arrival != dry) + waiting.size == work
      invariant every other: Cell {
        if is_stranded(other, arrivals) { is_beside(other, waiting) or sides(gone)[k..].has(other) }
      }

      if is_stranded(cell, arrivals) {
        arrivals[cell] = dry
        dried.push(cell)
        waiting.push(cell)
      }
    }
  }

  dried
}

// Lets the water that's left run back into as many of the cells as it can reach. The earliest water
// runs first, so each is reached by its quickest way, and the clock is moved on to allow for that.
// No water sets out before `start`. A racing wave fills its grooves by this too.
pub fn refill(cells: [Cell], start: Tick, edit arrivals: [Int], edit clock: Tick) {
  require arrivals.size == cell_count
  proved require is_in_order(arrivals, clock)
    and start <= clock
    and clock + longest_detour + 1 < dry
  claim never panics
  claim old clock <= clock <= old clock + longest_detour
  claim is_in_order(arrivals, clock)
  claim has_filled_only(cells, old arrivals, arrivals)
  claim every cell in cells { not is_at_waters_edge(cell, arrivals) }

  // A browser makes a list of bytes far more quickly than one of Bools.
  var may_fill = List.filled(cell_count, u8(0)), waiting = Heap<Cell>()
  for k, cell in cells {
    invariant every other: Cell { (may_fill[other] == 1) == cells[..k].has(other) }

    may_fill[cell] = 1
    source = grid.least_beside(cell, arrivals)
    if arrivals[source] < dry { waiting.push(source, (a, b) => arrivals[a] < arrivals[b]) }
  }

  while waiting.pop((a, b) => arrivals[a] < arrivals[b]) is some(source) {
    // The clock gains at most one for each cell that's filled.
    invariant clock + arrivals.count(time => time == dry) <= old clock + longest_detour
    invariant every other in waiting.items() { arrivals[other] < dry }
    invariant every other: Cell {
      if may_fill[other] == 1 and is_at_waters_edge(other, arrivals) {
        is_beside(other, waiting.items())
      }
    }

    decreases arrivals.count(time => time == dry) + waiting.size

    prove arrivals[source] <= clock
    arrival: Tick = max(arrivals[source], start) + 1
    spec work = arrivals.count(time => time == dry) + waiting.size
    for k, cell in sides(source) {
      invariant is_in_order(arrivals, clock) and arrivals[source] < arrival <= clock + 1
      invariant clock + arrivals.count(time => time == dry) <= old clock + longest_detour
      invariant every other in waiting.items() { arrivals[other] < dry }
      invariant has_filled_only(cells, old arrivals, arrivals)
      invariant arrivals.count(time => time == dry) + waiting.size == work
      invariant every other: Cell {
        if may_fill[other] == 1 and is_at_waters_edge(other, arrivals) {
          is_beside(other, waiting.items()) or sides(source)[k..].has(other)
        }
      }

      if may_fill[cell] == 1 and arrivals[cell] == dry {
        (arrivals[cell], clock) = (arrival, max(clock, arrival))
        waiting.push(cell, (a, b) => arrivals[a] < arrivals[b])
      }
    }
  }
}

// It's wet beach, and yet has no water beside it that came earlier.
fn is_stranded(cell: Cell, arrivals: [Int]) -> Bool {
  require arrivals.size == cell_count

  0 < arrivals[cell] < dry and not grid.has_less_beside(cell, arrivals)
}

// It's dry, and has water beside it.
spec fn is_at_waters_edge(cell: Cell, arrivals: [Int]) -> Bool {
  require arrivals.size == cell_count

  arrivals[cell] == dry and grid.has_less_beside(cell, arrivals)
}

spec fn is_beside(cell: Cell, cells: [Cell]) -> Bool {
  any side in sides(cell) { cells.has(side) }
}

// This is what a Water claims of its arrivals.
spec fn is_in_order(arrivals: [Int], clock: Tick) -> Bool {
  require arrivals.size == cell_count

  every cell: Cell {
    (arrivals[cell] == dry or 0 <= arrivals[cell] <= clock) and not is_stranded(cell, arrivals)
  }
}

spec fn has_dried(cells: [Cell], before: [Int], after: [Int]) -> Bool {
  require before.size == cell_count and after.size == cell_count

  every cell: Cell {
    if cells.has(cell) {
      0 < before[cell] < dry and after[cell] == dry
    } else {
      after[cell] == before[cell]
    }
  }
}

spec fn has_filled_only(cells: [Cell], before: [Int], after: [Int]) -> Bool {
  require before.size == cell_count and after.size == cell_count

  every cell: Cell {
    after[cell] == before[cell] or (cells.has(cell) and before[cell] == dry and after[cell] > 0)
  }
}

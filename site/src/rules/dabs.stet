// What a finger has touched that the marks have yet to see. Each change to the marks takes a pass
// over the whole beach, and a quick drag makes hundreds of presses between two ticks. So presses
// wait here, and the marks take them all at once.
import ./coast { Coast }
import ./grid { Cell }
import ./marks { Marks }

// The cells that one tool has touched, with no other in between.
pub data Dab { cells: List<Cell>, is_scoop: Bool }

pub type Dabs { pub readonly all: List<Dab> = [] }

pub fn Dabs.new() -> Dabs { Dabs {} }

pub fn Dabs.add(edit self, cells: [Cell], is_scoop: Bool) {
  if cells.is_empty() { return }
  if @all.last()?.is_scoop != is_scoop { @all.push(Dab { cells: [], is_scoop }) }
  @all[@all.size - 1].cells.extend(cells)
}

// Scoops and unmakes the marks in the order that the finger did, on the tick `now`.
pub fn Dabs.hand_to(edit self, edit marks: Marks, land: Coast, now: Size) {
  claim @all.is_empty() and (old self).can_explain(old marks, marks)

  for k, dab in @all {
    invariant every cell: Cell {
      if (old marks).is_at(cell, :spent) and not is_heaped_on(cell, @all[..k]) {
        marks.is_at(cell, :spent)
      }
    }

    if dab.is_scoop { marks.scoop(dab.cells, land, now) } else { marks.unmake(dab.cells, land) }
  }

  @all.clear()
}

// Only a scoop adds to the number of marks, and a spent mark stays so but for what's heaped on.
pub spec fn Dabs.can_explain(self, before: Marks, after: Marks) -> Bool {
  (after.all.size <= before.all.size or @has_a_scoop()) and every cell: Cell {
    if before.is_at(cell, :spent) and not @has_heaped_on(cell) { after.is_at(cell, :spent) }
  }
}

pub spec fn Dabs.has_a_scoop(self) -> Bool { @all.any(dab => dab.is_scoop) }
pub spec fn Dabs.has_heaped_on(self, cell: Cell) -> Bool { is_heaped_on(cell, @all) }

spec fn is_heaped_on(cell: Cell, dabs: [Dab]) -> Bool {
  any dab in dabs { not dab.is_scoop and dab.cells.has(cell) }
}

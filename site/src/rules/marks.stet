// A mark is a patch of damp sand, joined side to side, that Scoop was the last to touch. Each can
// wake one nest between two great waves.
import ./coast { Coast }
import ./counter
import ./grid { Cell, cell_count, sides }

// A mark wakes a nest three seconds after it was last scooped.
pub const stirring_ticks = 180

// One whose head is within this many cells of the sea wakes nothing.
pub const foreshore = 10

// A mark is `stirring` once it's scooped, and `resting` if a hatchling comes by too soon. It's
// `due` while it waits for its turn to wake a nest, and then `spent` until the next hatching.
pub type Stage = resting | stirring | due | spent

// `head` is its cell that's farthest from the sea, and `nests` is how many it has woken.
pub data Mark { head: Cell, scooped_at: Size, stage: Stage, nests: Size = 0 }

// The most lately scooped goes first. Marks that were scooped together take turns.
fn Mark.goes_before(self, other: Mark) -> Bool {
  @scooped_at > other.scooped_at or (@scooped_at == other.scooped_at and @nests < other.nests)
}

// When two marks become one, it takes the later of their stages, so it's spent if either was.
fn Mark.join(edit self, other: Mark) {
  @scooped_at = max(@scooped_at, other.scooped_at)
  @nests = max(@nests, other.nests)
  if Int(other.stage) > Int(@stage) { @stage = other.stage }
}

const unmarked = -1

// `owners` has the place in `all` of the mark that each cell is in.
pub type Marks { pub readonly all: List<Mark> = [], owners: List<Int> }
  where owners.size == cell_count

pub fn Marks.new() -> Marks { Marks { owners: List.filled(cell_count, unmarked) } }

// Makes, lengthens or joins marks, on the tick `now`.
pub fn Marks.scoop(edit self, cells: [Cell], land: Coast, now: Size) {
  fresh = Mark { head: cells.first() else return, scooped_at: now, stage: :stirring }
  var pieces = @all + [fresh], owners = @owners
  for cell in cells {
    if owners[cell] == unmarked {
      owners[cell] = @all.size
    } else {
      pieces[owners[cell]].join(fresh)
    }
  }

  self = survey(pieces, owners, land)
}

// Takes out cells that were heaped on or have dried. Each part of a mark that's split keeps its
// stage.
pub fn Marks.unmake(edit self, cells: [Cell], land: Coast) {
  if cells.all(cell => @owners[cell] == unmarked) { return }
  var owners = @owners
  for cell in cells { owners[cell] = unmarked }
  self = survey(@all, owners, land)
}

// Makes one mark of each patch, from the pieces that its cells were in.
fn survey(pieces: [Mark], former: [Int], land: Coast) -> Marks {
  require former.size == cell_count

  var all = List<Mark>(), owners = List.filled(cell_count, unmarked)
  for start in 0..cell_count {
    if former[start] == unmarked or owners[start] != unmarked { continue }
    var mark = Mark { ..pieces[former[start]], head: start }, waiting: List<Cell> = [start]
    owners[start] = all.size
    while waiting.pop() is some(cell) {
      mark.join(pieces[former[cell]])
      if land.steps[cell] > land.steps[mark.head] { mark.head = cell }
      for side in sides(cell) {
        if former[side] != unmarked and owners[side] == unmarked {
          owners[side] = all.size
          waiting.push(side)
        }
      }
    }

    all.push(mark)
  }

  Marks { all, owners }
}

// A hatchling is in this cell.
pub fn Marks.tread(edit self, cell: Cell) {
  owner = @owners[cell]
  if owner != unmarked and @all[owner].stage == :stirring { @all[owner].stage = :resting }
}

// Call this once a tick. At the hatching that follows a great wave, every mark is owed a nest.
pub fn Marks.ripen(edit self, land: Coast, now: Size, is_hatching: Bool) {
  for edit mark in @all {
    has_stirred = mark.stage == :stirring and now - mark.scooped_at >= stirring_ticks
    if is_hatching or has_stirred or mark.stage == :due {
      mark.stage = if land.steps[mark.head] > foreshore { :due } else { :resting }
    }
  }
}

// Of the marks that are due, spends the one that was most lately scooped, and returns its head.
pub fn Marks.wake(edit self) -> Cell? {
  var chosen: Size? = none
  for k, mark in @all {
    if mark.stage != :due { continue }
    if chosen is some(best) and not mark.goes_before(@all[best]) { continue }
    chosen = k
  }

  edit woken = @all[try chosen]
  (woken.stage, woken.nests) = (:spent, counter.next(woken.nests))
  woken.head
}

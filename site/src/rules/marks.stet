// A mark is damp sand that Scoop was the last to touch. It's scooped as one patch, joined side to
// side, and whatever is left of it stays one mark. Each can wake one nest between two great waves.
import ./coast { Coast }
import ./counter
import ./damp { Damp }
import ./grid { Cell, cell_count, sides }

// A mark wakes a nest three seconds after it was last scooped.
pub const stirring_ticks = 180

// One whose head is within this many cells of the sea wakes nothing.
pub const foreshore = 10

// A mark is `stirring` once it's scooped, and `resting` if a hatchling comes by too soon. It's
// `due` while it waits for its turn to wake a nest, and then `spent` until the next hatching. One
// that Undo has `uncovered` from under a heap is at rest too, whatever else is taken back.
// When two marks become one, it takes the stage that has the higher `rank`.
pub table Stage | rank: Int {
  uncovered     | 0
  resting       | 1
  stirring      | 2
  due           | 3
  spent         | 4
}

// `head` is its cell that's farthest from the sea, and `nests` is how many it has woken.
pub data Mark { head: Cell, scooped_at: Size, stage: Stage, nests: Size = 0 }

// The most lately scooped goes first. Marks that were scooped together take turns.
fn Mark.goes_before(self, other: Mark) -> Bool {
  @scooped_at > other.scooped_at or (@scooped_at == other.scooped_at and @nests < other.nests)
}

fn Mark.join(edit self, other: Mark) {
  @scooped_at = max(@scooped_at, other.scooped_at)
  @nests = max(@nests, other.nests)
  if other.stage.rank > @stage.rank { @stage = other.stage }
}

const unmarked = -1

// `owners` has the place in `all` of the mark that each cell is in.
pub type Marks { pub readonly all: List<Mark> = [], owners: List<Int> }
  where owners.size == cell_count
  claim is_owned(@owners, @all.size)
  claim every k in 0..@all.size { @owners[@all[k].head] == k }
  // Marked cells that lie side by side are in one mark.
  claim every cell: Cell {
    every side in sides(cell) {
      not @has(cell) or not @has(side) or @owners[side] == @owners[cell]
    }
  }

spec fn is_owned(owners: [Int], count: Int) -> Bool {
  every owner in owners { unmarked <= owner < count }
}

pub fn Marks.new() -> Marks {
  claim every cell: Cell { not result.has(cell) }

  Marks { owners: List.filled(cell_count, unmarked) }
}

pub spec fn Marks.has(self, cell: Cell) -> Bool { @owners[cell] != unmarked }

// Whether the cell is in a mark that's at this stage.
pub spec fn Marks.is_at(self, cell: Cell, stage: Stage) -> Bool {
  @has(cell) and @all[@owners[cell]].stage == stage
}

pub spec fn Marks.is_head(self, cell: Cell) -> Bool {
  @has(cell) and @all[@owners[cell]].head == cell
}

pub spec fn Marks.are_in_one(self, a: Cell, b: Cell) -> Bool {
  @has(a) and @owners[a] == @owners[b]
}

pub spec fn Marks.has_true_heads(self, land: Coast) -> Bool {
  every cell: Cell {
    if @has(cell) { land.steps[cell] <= land.steps[@all[@owners[cell]].head] }
  }
}

pub spec fn Marks.has_no_nest_due_by_the_sea(self, land: Coast) -> Bool {
  every mark in @all { mark.stage != :due or land.steps[mark.head] > 10 }
}

// What's left of each spent mark is still spent, and so is any mark that it's now a part of.
pub spec fn Marks.has_stayed_spent(self, before: Marks) -> Bool {
  every cell: Cell {
    if before.is_at(cell, :spent) and @has(cell) { @is_at(cell, :spent) }
  }
}

// What's left of each mark is still one mark, and none has joined another.
pub spec fn Marks.is_what_is_left_of(self, before: Marks) -> Bool {
  every a: Cell {
    every b: Cell {
      @are_in_one(a, b) == (before.are_in_one(a, b) and @has(a) and @has(b))
    }
  }
}

// Only stages have changed.
pub spec fn Marks.has_the_shape_of(self, before: Marks) -> Bool {
  @owners == before.owners
    and @all.size == before.all.size
    and every k in 0..@all.size { @all[k].head == before.all[k].head }
}

// Makes, lengthens or joins marks, on the tick `now`.
pub fn Marks.scoop(edit self, cells: [Cell], land: Coast, now: Size) {
  claim every cell: Cell { @has(cell) == ((old self).has(cell) or cells.has(cell)) }
  claim every a: Cell {
    every b: Cell { not (old self).are_in_one(a, b) or @are_in_one(a, b) }
  }

  claim @has_stayed_spent(old self)
  claim if (old self).has_true_heads(land) { @has_true_heads(land) }

  // Each piece is a mark, or some new cells. `leaders` has the one that each has been joined to.
  var pieces = copy @all, leaders = List.filled_by(@all.size, k => k), owners = copy @owners
  for k, cell in cells {
    invariant leaders.size == pieces.size and is_owned(owners, pieces.size)
    invariant every j in 0..leaders.size { 0 <= leaders[j] < pieces.size }
    invariant every other: Cell {
      (owners[other] != unmarked) == (@has(other) or cells[..k].has(other))
        and (not @has(other) or owners[other] == @owners[other])
    }

    invariant pieces.size >= @all.size and every j in 0..@all.size {
      @all[j].stage != :spent or pieces[leaders[j]].stage == :spent
    }

    invariant every other: Cell {
      every side in sides(other) {
        owners[other] == unmarked
          or owners[side] == unmarked
          or leaders[owners[side]] == leaders[owners[other]]
      }
    }

    fresh = Mark { head: cell, scooped_at: now, stage: :stirring }
    if owners[cell] == unmarked { owners[cell] = piece_beside(cell, owners) }
    if owners[cell] == unmarked {
      owners[cell] = pieces.size
      leaders.push(pieces.size)
      pieces.push(fresh)
    }

    pieces[leaders[owners[cell]]].join(fresh)
    for side in sides(cell) {
      if owners[side] != unmarked { unite(owners[cell], owners[side], edit pieces, edit leaders) }
    }

    proof grid.sides_are_mutual(cell)
  }

  for edit owner in owners {
    if owner != unmarked { owner = leaders[owner] }
  }

  self = survey(pieces, owners, land)
}

// A new cell goes into a piece that's beside it if it can, which keeps the pieces few.
fn piece_beside(cell: Cell, owners: [Int]) -> Int {
  require owners.size == cell_count

  owners[sides(cell).first_where(side => owners[side] != unmarked) else return unmarked]
}

// Gives two pieces one leader, along with all that were joined to either.
fn unite(a: Size, b: Size, edit pieces: [Mark], edit leaders: [Int]) {
  proved require a < leaders.size and b < leaders.size
  proved require 0 <= leaders[a] < pieces.size and 0 <= leaders[b] < pieces.size
  claim every j, leader in old leaders {
    leaders[j] == (if leader == (old leaders)[b] { (old leaders)[a] } else { leader })
  }

  claim every j, leader in old leaders {
    if 0 <= leader < pieces.size and (old pieces)[leader].stage == :spent {
      pieces[leaders[j]].stage == :spent
    }
  }

  (kept, lost) = (leaders[a], leaders[b])
  if kept == lost { return }
  pieces[kept].join(copy pieces[lost])
  for edit leader in leaders {
    if leader == lost { leader = kept }
  }
}

// Takes out cells that were heaped on or have dried.
pub fn Marks.unmake(edit self, cells: [Cell], land: Coast) {
  claim every cell: Cell { @has(cell) == ((old self).has(cell) and not cells.has(cell)) }
  claim @is_what_is_left_of(old self) and @all.size <= (old @all).size
  claim @has_stayed_spent(old self)
  claim if (old self).has_true_heads(land) { @has_true_heads(land) }

  if cells.all(cell => @owners[cell] == unmarked) { return }
  var owners = @owners
  for k, cell in cells {
    invariant every other: Cell {
      owners[other] == (if cells[..k].has(other) { unmarked } else { @owners[other] })
    }

    owners[cell] = unmarked
  }

  self = survey(@all, owners, land)
}

// Goes back to the marks that there were before a stroke, but for what has dried since. `earlier`
// has to have been trodden and ripened in between, and told of each woken nest.
pub fn Marks.go_back_to(edit self, earlier: Marks, damp: Damp, land: Coast) {
  claim every cell: Cell { @has(cell) == (earlier.has(cell) and damp.has(cell)) }
  claim @is_what_is_left_of(earlier)
  claim @has_stayed_spent(old self) and @has_stayed_spent(earlier)
  claim @has_true_heads(land)

  var fates = List.filled(earlier.all.size, Fate {}), owners = copy earlier.owners
  for cell, owner in earlier.owners {
    invariant every other in 0..cell {
      if owners[other] != unmarked and @is_at(other, :spent) { fates[owners[other]].is_spent }
    }

    if owner == unmarked { continue }
    if not damp.has(cell) {
      owners[cell] = unmarked
    } else if @owners[cell] != unmarked {
      stage = @all[@owners[cell]].stage
      if stage == :spent { fates[owner].is_spent = true }
      if stage != :uncovered { fates[owner].was_buried = false }
    }
  }

  marks = List.filled_by(fates.size, k => fates[k].befall(earlier.all[k]))
  self = survey(marks, owners, land)
}

// What has become of a mark since a stroke found it. It `is_spent` if any of its damp cells is now
// in a spent mark. It `was_buried` if each is under a heap, or has only been uncovered from one.
data Fate { is_spent: Bool = false, was_buried: Bool = true }

// A nest that has woken stays woken, and what was heaped over has been at rest.
fn Fate.befall(self, mark: Mark) -> Mark {
  if @is_spent or mark.stage == :spent { return Mark { ..mark, stage: :spent } }
  if @was_buried { Mark { ..mark, stage: :uncovered } } else { mark }
}

// Drops the marks that have no cell in `former`, and finds the heads of the others.
fn survey(marks: [Mark], former: [Int], land: Coast) -> Marks {
  require former.size == cell_count
  proved require is_owned(former, marks.size)
  proved require every cell: Cell {
    every side in sides(cell) {
      former[cell] == unmarked or former[side] == unmarked or former[side] == former[cell]
    }
  }

  claim result.has_true_heads(land) and result.all.size <= marks.size
  claim every cell: Cell { result.has(cell) == (former[cell] != unmarked) }
  claim every a: Cell {
    every b: Cell {
      (result.owners[a] == result.owners[b]) == (former[a] == former[b])
    }
  }

  claim every cell: Cell {
    if result.has(cell) { result.is_at(cell, marks[former[cell]].stage) }
  }

  var all = List<Mark>(), owners = List.filled(cell_count, unmarked)
  var places = List.filled(marks.size, unmarked)
  for cell, owner in former {
    invariant is_owned(places, all.size) and all.size == places.count(place => place != unmarked)
    invariant every j in 0..marks.size {
      if places[j] != unmarked {
        all[places[j]].stage == marks[j].stage and former[all[places[j]].head] == j
      }
    }

    invariant every other: Cell {
      if other < cell and former[other] != unmarked {
        owners[other] == places[former[other]]
          and owners[other] != unmarked
          and land.steps[other] <= land.steps[all[owners[other]].head]
      } else {
        owners[other] == unmarked
      }
    }

    if owner == unmarked { continue }
    if places[owner] == unmarked {
      places[owner] = all.size
      all.push(Mark { ..marks[owner], head: cell })
    }

    owners[cell] = places[owner]
    edit mark = all[places[owner]]
    if land.steps[cell] > land.steps[mark.head] { mark.head = cell }
  }

  Marks { all, owners }
}

// A hatchling is in this cell.
pub fn Marks.tread(edit self, cell: Cell) {
  claim @has_the_shape_of(old self) and @has_stayed_spent(old self)
  claim not @is_at(cell, :stirring)

  owner = @owners[cell]
  if owner != unmarked and @all[owner].stage == :stirring { @all[owner].stage = :resting }
}

// Call this once a tick. At the hatching that follows a great wave, every mark is owed a nest.
pub fn Marks.ripen(edit self, land: Coast, now: Size, is_hatching: Bool) {
  claim @has_the_shape_of(old self)
  claim is_hatching or @has_stayed_spent(old self)
  claim every k, mark in old @all {
    (@all[k].stage == :due)
      == (land.steps[mark.head] > 10
        and (is_hatching
          or mark.stage == :due
          or (mark.stage == :stirring and now >= mark.scooped_at + 3 * 60)))
  }

  for edit mark in @all {
    has_stirred = mark.stage == :stirring and now - mark.scooped_at >= stirring_ticks
    if is_hatching or has_stirred or mark.stage == :due {
      mark.stage = if land.steps[mark.head] > foreshore { :due } else { :resting }
    }
  }
}

// Of the marks that are due, spends the one that was most lately scooped, and returns its head.
pub fn Marks.wake(edit self) -> Cell? {
  claim @has_the_shape_of(old self)
  claim (result is none) == (old @all).all(mark => mark.stage != :due)
  claim if result is some(head) { (old self).is_at(head, :due) and @is_head(head) }
  claim every k, mark in old @all {
    @all[k].stage == (if result == mark.head { :spent } else { mark.stage })
  }

  claim if result is some(head) {
    every mark in old @all {
      mark.stage != :due or mark.scooped_at <= (old @all)[@owners[head]].scooped_at
    }
  }

  var chosen: Size? = none
  for k, mark in @all {
    if mark.stage != :due { continue }
    if chosen is some(best) and not mark.goes_before(@all[best]) { continue }
    chosen = k
  }

  head = @all[try chosen].head
  @spend(head)
  head
}

// A nest has woken in this cell.
pub fn Marks.spend(edit self, cell: Cell) {
  if @owners[cell] == unmarked { return }
  edit woken = @all[@owners[cell]]
  (woken.stage, woken.nests) = (:spent, counter.next(woken.nests))
}

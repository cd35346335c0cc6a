// Where the water is. It starts in the sea, and runs from cell to cell over sand that's below it.
import ./coast { Coast }
import ./dams
import ./grid { Cell, cell_count, columns }
import ./sand { Sand }

// Open sand soaks a wave up, so beyond the swash the water runs only in what's been dug this low.
pub const groove_level = sand.level - 110

// No wave is deeper than this, so a ridge of this height keeps any of them out.
pub const highest_level = sand.level + 1500

// The swash gets this many grains deeper for each row behind its edge.
pub const swash_slope = 100

// The shape of a wave at one moment. The swash is the sheet of water that covers the open sand.
// `edges` has the row of its edge in each column, times `swash_slope`. In grooves, the water runs
// on for `reach` rows more.
pub data Crest { edges: List<i32>, reach: u16 } where edges.size == columns

// How high the water stands in a cell, if it can get there.
pub fn Crest.level(self, cell: Cell) -> Int {
  claim result <= highest_level

  depth = cell / columns * swash_slope - @edges[cell % columns]
  if depth < -swash_slope * Int(@reach) { return 0 }
  (sand.level + depth).clamp(groove_level, highest_level)
}

// The swash covers no cell before this one.
fn Crest.swash_start(self) -> Int {
  claim every cell: Cell { cell >= result or @level(cell) <= groove_level }

  highest_edge = @edges.min() else panic("a crest has an edge in each column")
  (Int(highest_edge) - (sand.level - groove_level)).floor_div(swash_slope) * columns
}

// A way round a dam can't be longer than one through every cell.
pub const longest_detour = cell_count

// This is later than a wave's clock can get, as `Tide.keeps_time_with` shows.
pub const dry = 1_000_000_000

pub type Tick = Int where 0 <= it < dry

// `arrivals` has the time on `clock` when the water reached each cell, or `dry`. It's 0 in the sea.
// Where a dam has closed the way that it came, it has the time that the way round would have taken.
// The clock counts cells of the way, so it runs fast while the water races.
pub type Water { pub readonly arrivals: List<Int>, pub readonly clock: Tick = 0 }
  where arrivals.size == cell_count
  claim every cell: Cell { @arrivals[cell] == dry or 0 <= @arrivals[cell] <= @clock }
  // All the water on the beach has water beside it that came earlier, and so on back to the sea.
  claim every cell: Cell {
    if 0 < @arrivals[cell] < dry { grid.has_less_beside(cell, @arrivals) }
  }

pub fn Water.new(land: Coast) -> Water {
  claim result.comes_from(land)
  claim every cell: Cell { result.is_wet(cell) == land.is_sea(cell) }

  Water { arrivals: land.steps.map(steps => if steps == 0 { 0 } else { dry }) }
}

pub fn Water.is_wet(self, cell: Cell) -> Bool { @arrivals[cell] < dry }

// The sea is the only source of water, and there's none on the driftwood.
pub spec fn Water.comes_from(self, land: Coast) -> Bool {
  every cell: Cell {
    (@arrivals[cell] == 0) == land.is_sea(cell) and (land.is_open(cell) or not @is_wet(cell))
  }
}

// Apart from the sea, there's no water on sand that's higher than any wave, whenever it came.
pub spec fn Water.keeps_off_ridges(self, beach: Sand) -> Bool {
  every cell: Cell {
    if 0 < @arrivals[cell] < dry { beach.heights[cell] < highest_level }
  }
}

// The cell that the backwash runs to from a wet one.
pub fn Water.downstream(self, cell: Cell) -> Cell { grid.least_beside(cell, @arrivals) }

spec fn Water.is_wet_beside(self, cell: Cell) -> Bool {
  @is_wet(grid.above(cell))
    or @is_wet(grid.below(cell))
    or @is_wet(grid.left(cell))
    or @is_wet(grid.right(cell))
}

spec fn Water.can_run_to(self, cell: Cell, crest: Crest, land: Coast, beach: Sand) -> Bool {
  land.is_open(cell) and beach.heights[cell] < crest.level(cell) and @is_wet_beside(cell)
}

// Whether there's water beside the cell that was there before, and is still joined to the sea.
spec fn Water.has_stayed_beside(self, cell: Cell, before: Water) -> Bool {
  any side in grid.sides(cell) { before.is_wet(side) and @is_wet(side) }
}

// Whatever the wave's shape, any new water came from water that has stayed, and isn't on a ridge.
pub spec fn Water.has_run_fairly_from(self, before: Water, beach: Sand) -> Bool {
  every cell: Cell {
    if @is_wet(cell) and not before.is_wet(cell) {
      @has_stayed_beside(cell, before) and beach.heights[cell] < highest_level
    }
  }
}

// No water has gone, except from a ridge, or from where none has stayed beside it.
pub spec fn Water.has_stayed_if_joined(self, before: Water, beach: Sand) -> Bool {
  every cell: Cell {
    if before.is_wet(cell) and not @is_wet(cell) {
      beach.heights[cell] >= highest_level or not @has_stayed_beside(cell, before)
    }
  }
}

// Of the cells that were dry, it has wet all that the wave could run to. It has wet no others,
// unless it's racing, and then only those that are below it.
pub spec fn Water.has_run_all_it_can(
  self,
  before: Water,
  crest: Crest,
  land: Coast,
  beach: Sand,
  is_racing: Bool,
) -> Bool {
  every cell: Cell {
    is_low = land.is_open(cell) and beach.heights[cell] < crest.level(cell)
    before.is_wet(cell)
      or @is_wet(cell) == (is_low and @has_stayed_beside(cell, before))
      or (is_racing and is_low and @is_wet(cell))
  }
}

// Every groove that's beside water is now wet, wherever on the beach it is.
pub spec fn Water.has_run_up_grooves(self, before: Water, land: Coast, beach: Sand) -> Bool {
  every cell: Cell {
    if is_groove(cell, land, beach) and @has_stayed_beside(cell, before) { @is_wet(cell) }
  }
}

// The water has come to the end of every groove that it's in, or that it was beside before.
pub spec fn Water.has_filled_grooves(self, before: Water, land: Coast, beach: Sand) -> Bool {
  every cell: Cell {
    is_fed = any side in grid.sides(cell) {
      @is_wet(side) and (before.is_wet(side) or is_groove(side, land, beach))
    }

    if is_groove(cell, land, beach) and is_fed { @is_wet(cell) }
  }
}

spec fn is_groove(cell: Cell, land: Coast, beach: Sand) -> Bool {
  land.is_open(cell) and beach.heights[cell] < groove_level
}

// Runs one cell farther, everywhere that it can and nowhere else.
pub fn Water.advance(edit self, crest: Crest, land: Coast, beach: Sand) {
  require @clock + 1 < dry
  spec before = old self
  claim every cell: Cell {
    @is_wet(cell) == (before.is_wet(cell) or before.can_run_to(cell, crest, land, beach))
  }

  claim @clock == before.clock + 1
  claim @has_run_fairly_from(before, beach)
  claim if before.comes_from(land) { @comes_from(land) }
  claim if before.keeps_off_ridges(beach) { @keeps_off_ridges(beach) }

  (now, swash_start) = (@clock + 1, crest.swash_start())
  for cell in 0..cell_count {
    invariant every other: Cell {
      is_reached =
        other < cell and not before.is_wet(other) and before.can_run_to(other, crest, land, beach)
      @arrivals[other] == (if is_reached { now } else { before.arrivals[other] })
    }

    // This quick test rules out most of the beach.
    if cell < swash_start and beach.heights[cell] >= groove_level { continue }
    if @arrivals[cell] != dry or beach.heights[cell] >= crest.level(cell) { continue }
    if land.is_open(cell) and @arrivals[grid.least_beside(cell, @arrivals)] < now {
      @arrivals[cell] = now
    }
  }

  @clock = now
}

// Runs on along the grooves, at a pace that would bring it to the end of the longest in `ticks`.
pub fn Water.race(edit self, land: Coast, beach: Sand, ticks: Int) {
  require @clock + longest_detour + 1 < dry and ticks >= 1
  spec before = old self
  claim @clock <= before.clock + longest_detour
  claim every cell: Cell {
    @arrivals[cell] == before.arrivals[cell]
      or (is_groove(cell, land, beach) and not before.is_wet(cell) and @arrivals[cell] > 0)
  }

  claim if ticks == 1 {
    every cell: Cell {
      if is_groove(cell, land, beach) and @is_wet_beside(cell) { @is_wet(cell) }
    }
  }

  // It runs all the way, to find how far that is, and then goes back to this tick's share.
  now = @clock
  dams.refill(@dry_grooves(land, beach), now, edit @arrivals, edit @clock)
  if @clock > now { @retreat_to(now + (@clock - now) / ticks) }
}

fn Water.dry_grooves(self, land: Coast, beach: Sand) -> List<Cell> {
  claim every cell: Cell {
    result.has(cell) == (is_groove(cell, land, beach) and not @is_wet(cell))
  }

  var found = List<Cell>()
  for cell, height in beach.heights {
    invariant every other: Cell {
      found.has(other) == (other < cell and is_groove(other, land, beach) and not @is_wet(other))
    }

    if height < groove_level and not @is_wet(cell) and land.is_open(cell) { found.push(cell) }
  }

  found
}

// Leaves any sand that has become a ridge, and all that the ridge cuts off from the sea.
pub fn Water.give_way_to(edit self, beach: Sand) {
  require @clock + longest_detour + 1 < dry
  spec before = old self
  claim @clock <= before.clock + longest_detour
  claim every cell: Cell { (@arrivals[cell] == 0) == (before.arrivals[cell] == 0) }
  claim every cell: Cell {
    may_stay = before.is_wet(cell) and beach.heights[cell] < highest_level
    @is_wet(cell) == (@arrivals[cell] == 0 or (may_stay and @is_wet_beside(cell)))
  }

  claim if before.keeps_off_ridges(beach) { identical(self, before) }

  ridges = dams.dry_ridges(beach, edit @arrivals)
  if ridges.is_empty() { return }
  behind = dams.dry_behind(ridges, edit @arrivals)
  dams.refill(behind, 0, edit @arrivals, edit @clock)
}

// Goes back to where it was at an earlier time, so the last water to arrive is the first to leave.
pub fn Water.retreat_to(edit self, time: Tick) {
  claim every cell: Cell { @is_wet(cell) == ((old @arrivals)[cell] <= time) }
  claim every cell: Cell {
    if @is_wet(cell) { @arrivals[cell] == (old @arrivals)[cell] }
  }

  for edit arrival in @arrivals {
    if arrival > time { arrival = dry }
  }

  @clock = time
}

// Take any part of the beach that has no sea in it. If its rim is dry, then so is all of it. So no
// water gets past a dam, or appears in a pit that no channel leads to.
pub proof fn dams_hold(water: Water, land: Coast, inside: [Bool], cell: Cell) {
  require water.comes_from(land) and inside.size == cell_count and inside[cell]
  require every other: Cell {
    if inside[other] { not land.is_sea(other) }
  }

  require every other: Cell {
    if is_on_rim(other, inside) { not water.is_wet(other) }
  }

  claim not water.is_wet(cell)
  decreases water.arrivals[cell]

  if water.is_wet(cell) { dams_hold(water, land, inside, water.downstream(cell)) }
}

// Take any groove that winds up from the sea. If water had come as far as its cell `k - 1`, then a
// tick later it has come as far as cell `k`.
pub proof fn grooves_fill(
  before: Water,
  after: Water,
  land: Coast,
  beach: Sand,
  groove: [Cell],
  k: Int,
) {
  require before.comes_from(land) and after.comes_from(land)
  require after.has_run_up_grooves(before, land, beach)
  require 0 <= k < groove.size and land.is_sea(groove[0])
  require every j in 1..groove.size {
    is_groove(groove[j], land, beach) and grid.sides(groove[j]).has(groove[j - 1])
  }

  require every j in 0..k { before.is_wet(groove[j]) }
  claim every j in 0..k + 1 { after.is_wet(groove[j]) }

  if k > 0 { grooves_fill(before, after, land, beach, groove, k - 1) }
}

// Take any groove that winds away from the sea or the swash. However long it is, all of it is wet.
pub proof fn grooves_end_full(
  before: Water,
  after: Water,
  land: Coast,
  beach: Sand,
  groove: [Cell],
  k: Int,
) {
  require after.has_filled_grooves(before, land, beach)
  require 0 <= k < groove.size and before.is_wet(groove[0]) and after.is_wet(groove[0])
  require every j in 1..groove.size {
    is_groove(groove[j], land, beach) and grid.sides(groove[j]).has(groove[j - 1])
  }

  claim after.is_wet(groove[k])

  if k > 0 { grooves_end_full(before, after, land, beach, groove, k - 1) }
}

spec fn is_on_rim(cell: Cell, inside: [Bool]) -> Bool {
  require inside.size == cell_count

  inside[cell]
    and not (inside[grid.above(cell)]
      and inside[grid.below(cell)]
      and inside[grid.left(cell)]
      and inside[grid.right(cell)])
}

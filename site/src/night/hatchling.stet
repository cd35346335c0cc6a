// One hatchling on the sand. This decides where it would like to go, but its Journey has the last
// word, so no mistake here could strand it.
import math { tau }
import random { Rng }
import shading { Vec2, direction, noise, vec2 }
import ../rules/coast { Coast }
import ../rules/counter
import ../rules/grid { Cell }
import ../rules/journey { Journey, full_patience }
import ../rules/sand { Sand }
import ./erosion
import ./landscape { between }
import ./steering { Outlook, Surroundings }

// A stride is just short of a cell, so it always ends in one that touches the last.
const stride_length: F32 = 0.95

// The most ticks that a stride can take, and that the whole way to the sea can.
const longest_stride = 21
pub const longest_crossing = journey.longest_journey * longest_stride

pub type Gait = crawling | paddling | riding

table gait_for(is_wet: Bool, is_backwash: Bool) -> Gait {
  false | _     => :crawling
  true  | false => :paddling
  true  | true  => :riding
}

// `number` is its place in the order of hatching, from 1. `nature` is a random number from 0 to 1,
// which sets its size, its pace and how far it strays. It's partway through a stride from `from` to
// `to`, with `ticks_left` of `stride_ticks` to go.
pub type Hatchling {
  pub readonly number: Int,
  pub readonly journey: Journey,
  pub readonly nature: F32,
  pub readonly gait: Gait = :crawling,
  heading: Vec2,
  last_heading: Vec2,
  from: Vec2,
  to: Vec2,
  ticks_left: Size = 0,
  stride_ticks: Size = 1,
  age: Size = 0,
}
  claim @ticks_left < @stride_ticks <= longest_stride
  claim grid.holds(@journey.cell, @to) and grid.holds(@journey.cell, @from, margin: 1.001)

pub fn Hatchling.new(number: Int, cell: Cell, land: Coast, edit rng: Rng) -> Hatchling {
  claim result.journey.cell == cell

  (at, heading) = (grid.center(cell), direction(between(edit rng, 0, tau)))
  nature = between(edit rng, 0, 1)
  Hatchling {
    number,
    journey: Journey(cell, land),
    nature,
    heading,
    last_heading: heading,
    from: at,
    to: at,
  }
}

fn Hatchling.progress(self) -> F32 { 1 - F32(@ticks_left) / F32(@stride_ticks) }

// It's drawn at most a cell outside the one that it's in, and ends each stride inside that. The
// hundredths allow for rounding.
pub fn Hatchling.position(self) -> Vec2 {
  claim grid.holds(@journey.cell, result, margin: 1.01)
  claim if @ticks_left == 0 { grid.holds(@journey.cell, result, margin: 0.01) }

  @from.mix(@to, @progress())
}

pub fn Hatchling.facing(self) -> Vec2 {
  @last_heading.mix(@heading, @progress()).normalize() else vec2(0, 1)
}

// How many times it has rowed with its flippers. A quick hatchling does so three times a second.
pub fn Hatchling.flipper_beats(self) -> F32 { F32(@age) / (20 + 8 * @nature) }

// With the worst of luck and of meddling, it's in the sea after this many more ticks.
pub spec fn Hatchling.most_ticks_left(self, land: Coast) -> Int {
  claim 0 <= result < longest_crossing

  @journey.most_strides_left(land) * longest_stride + @ticks_left
}

// It's the same hatchling, it hasn't jumped, and it has made headway.
pub spec fn Hatchling.has_advanced_from(self, before: Hatchling, land: Coast) -> Bool {
  @number == before.number
    and grid.are_touching(before.journey.cell, @journey.cell)
    and @most_ticks_left(land) < before.most_ticks_left(land)
}

// It found the sand as `found` and left it as `left`. Any step that it took was low enough once one
// scrabble was taken off it, and still is, but for what its belly threw up. It moved no far sand.
pub spec fn Hatchling.has_climbed_fairly(self, before: Hatchling, found: Sand, left: Sand) -> Bool {
  (from, to) = (before.journey.cell, @journey.cell)
  found.rise(from, to) <= before.journey.highest_step()
    and left.rise(from, to) <= journey.max_climb + erosion.most_spoil
    and @journey.has_scrabbled_fairly_from(before.journey)
    and left.differs_only_near(found, from, erosion.farthest_spoil)
}

// Moves on by one tick.
pub fn Hatchling.step(
  edit self,
  around: Surroundings,
  edit beach: Sand,
  edit crowd: [Size],
  edit rng: Rng,
) {
  require crowd.size == grid.cell_count
  proved require crowd[@journey.cell] > 0 and every count in crowd { count < Size.largest() }
  spec land = around.land
  spec start = old @journey.cell
  claim never panics except [counter.overflow]
  claim every cell: Cell {
    crowd[cell]
      == (old crowd)[cell]
        - (if cell == start { 1 } else { 0 })
        + (if cell == @journey.cell { 1 } else { 0 })
  }

  claim if land.is_open(start) { land.is_open(@journey.cell) }
  claim if land.is_open(start) and not land.is_sea(start) { @has_advanced_from(old self, land) }
  claim @has_climbed_fairly(old self, old beach, beach)

  @age = counter.next(@age)
  if @ticks_left > 0 {
    @ticks_left -= 1
    return
  }

  (@from, @last_heading) = (@to, @heading)
  @gait = gait_for(around.flood.is_wet(@journey.cell), around.is_backwash)
  outlook = Outlook { at: @from, heading: @heading, urge: @urge(around) }
  @heading = outlook.choose_heading(around.land, beach, crowd, edit rng)

  crowd[@journey.cell] -= 1
  @stride(around.land, edit beach)
  @stride_ticks = @pace(crowd[@journey.cell], beach.heights[@journey.cell])
  @ticks_left = @stride_ticks - 1
  crowd[@journey.cell] += 1
}

// It drifts from its bearing on a slow whim, and a few hatchlings stray far. The longer it goes
// without getting nearer to the sea, the more single-minded it is.
fn Hatchling.urge(self, around: Surroundings) -> Vec2 {
  bearing = around.bearings[@journey.cell]
  if @gait == :riding { return bearing * 0.5 + around.current(@journey.cell) }

  whim = (noise(vec2(@flipper_beats() * 0.22, @nature * 999)) - 0.5) * (1 + 2.5 * @nature.powi(6))
  impatience = 1 - F32(@journey.patience) / full_patience
  bearing.rotate(direction(whim * (1 - impatience))) * (0.8 + 2 * impatience)
}

fn Hatchling.stride(edit self, land: Coast, edit beach: Sand) {
  proved require grid.holds(@journey.cell, @from)
  claim @has_climbed_fairly(old self, old beach, beach)

  (start, hope) = (@journey.cell, @from + @heading * stride_length)
  wish = grid.cell_at(hope)
  target = @journey.target(wish, land)

  // A hope that's past the edge of the beach isn't in the cell that it wishes for.
  goal = if target == wish and grid.holds(wish, hope) { hope } else { grid.center(target) }
  @journey.stride(wish, land, edit beach)
  proof grid.nearly_holds(start, @journey.cell, @from)

  // One that's held up by a steep step faces it, and rows on the spot.
  @heading = (goal - @from).normalize_or_zero()
  if @journey.cell != target { return }
  @to = goal
  if @gait != :riding { erosion.wear_track(edit beach, start, target, @heading) }
}

// How many ticks a stride takes. A crush slows it, which makes the stream viscous, and so does a
// hollow that's deeper than any groove, which makes it pool.
fn Hatchling.pace(self, others_in_cell: Int, height: sand.Height) -> Size {
  if @gait == :riding { return 2 }
  briskly = 4 + (@nature * 3).to_int_clamped(0, 2)
  is_scrabbling = @to == @from
  if @gait == :paddling or is_scrabbling { return briskly }
  is_content = @journey.patience > full_patience - 8
  dawdling = if is_content { ((erosion.groove_floor - height) / 50).clamp(0, 12) } else { 0 }
  briskly + 1 + others_in_cell.clamp(0, 2) + dawdling
}

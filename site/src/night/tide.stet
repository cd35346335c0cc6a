// The sea's rhythm. Small waves lap at the shore for a while, and then a great one comes.
import math { pi }
import shading { noise, saturate, sin, vec2 }
import ../rules/coast { Coast }
import ../rules/counter
import ../rules/grid { Cell, columns, rows }
import ../rules/sand { Sand }
import ../rules/water { Crest, Tick, Water }
import ./landscape { Shore }

pub const ticks_per_second = 60

// A small wave is `lapping` and then `sinking`. A great one goes through the other three.
pub table Phase | ticks: Int {
  lapping       | 110
  sinking       | 130
  swelling      | 150
  flooding      | 520
  backwash      | 400
}

// How many seconds the sea stays calm between two great waves.
pub type Lull = Int where 10 <= it <= longest_lull

pub const usual_lull = 30
const longest_lull = 60

// `age` is how many ticks the phase has lasted, and `calm` how many the lull has.
pub type Tide {
  pub readonly phase: Phase = :lapping,
  age: Size = 0,
  pub readonly calm: Size = 0,
  waves: Size = 0,
  pub lull: Lull = usual_lull,
}
  claim @age < @phase.ticks and @calm < longest_lull * ticks_per_second

pub fn Tide.new() -> Tide { Tide {} }

pub fn Tide.is_calm(self) -> Bool { @phase is :lapping | :sinking }
pub fn Tide.is_running_up(self) -> Bool { @phase is :lapping | :flooding }

// A cell a tick lights the hatchlings' own tracks in five seconds. After that, a great wave races
// up any groove that's longer.
pub fn Tide.is_racing(self) -> Bool { @phase == :flooding and @age >= 5 * ticks_per_second }

// How much of the phase has passed, from 0 to 1.
pub fn Tide.progress(self) -> F32 { F32(@age) / F32(@phase.ticks) }

// At the slowest pace, a great wave begins to flood after this many more ticks.
spec fn Tide.most_ticks_to_flood(self) -> Int {
  claim 0 < result < 78 * ticks_per_second

  from_calm = longest_lull * ticks_per_second + Phase.swelling.ticks
  match @phase {
    :flooding => from_calm + Phase.backwash.ticks + @phase.ticks - @age
    :backwash => from_calm + @phase.ticks - @age
    :lapping | :sinking => from_calm - @calm
    :swelling => @phase.ticks - @age
  }
}

// An ebb ends within this many more ticks.
spec fn Tide.most_ticks_to_ebb(self) -> Int {
  claim 0 < result < 16 * ticks_per_second

  Phase.flooding.ticks + Phase.backwash.ticks - ticks_before(@phase) - @age
}

// The tide never stalls. A flood has just begun or the next is nearer, and likewise an ebb's end.
// Nor is a flood cut short.
pub spec fn Tide.has_advanced_from(self, before: Tide) -> Bool {
  ((@phase == :flooding and @age == 0) or @most_ticks_to_flood() < before.most_ticks_to_flood())
    and (before.has_ebbed() or @most_ticks_to_ebb() < before.most_ticks_to_ebb())
    and @flood_ticks_left() >= before.flood_ticks_left() - 1
}

spec fn Tide.flood_ticks_left(self) -> Int {
  if @phase == :flooding { @phase.ticks - @age } else { 0 }
}

// It's the last tick of a great wave's flood.
pub spec fn Tide.is_at_its_height(self) -> Bool { @flood_ticks_left() == 1 }

// Neither a flood nor an ebb has been put off, and no flood has been cut short.
pub spec fn Tide.is_no_later_than(self, before: Tide) -> Bool {
  @most_ticks_to_flood() <= before.most_ticks_to_flood()
    and @most_ticks_to_ebb() <= before.most_ticks_to_ebb()
    and @flood_ticks_left() == before.flood_ticks_left()
}

// Starts a great wave, unless there's one already.
pub fn Tide.call_wave(edit self) {
  claim @is_no_later_than(old self)

  if @is_calm() { (@phase, @age, @calm) = (:swelling, 0, 0) }
}

pub fn Tide.step(edit self) {
  claim @has_advanced_from(old self)

  if @is_calm() {
    if @calm + 1 >= @lull * ticks_per_second { return @call_wave() }
    @calm += 1
  }

  if @age + 1 < @phase.ticks {
    @age += 1
  } else {
    (@phase, @age) = (after(@phase), 0)
    if @phase is :lapping | :flooding { @waves = counter.next(@waves) }
  }
}

table after(phase: Phase) -> Phase {
  :lapping              => :sinking
  :swelling             => :flooding
  :flooding             => :backwash
  :sinking or :backwash => :lapping
}

// The water's clock starts from 0 with each wave, and is back there by the last tick of an ebb. No
// wave lasts long enough for it to run out, even if each tick brings the longest detour.
pub spec fn Tide.keeps_time_with(self, flood: Water) -> Bool {
  flood.clock <= (if @has_ebbed() { 0 } else { (ticks_before(@phase) + @age + 1) * longest_tick })
}

pub spec fn Tide.has_ebbed(self) -> Bool { not @is_running_up() and @age == @phase.ticks - 1 }

// The most that the water's clock can gain in a tick, by a race, a detour and an advance.
const longest_tick = 2 * water.longest_detour + 1

// The longest that water can have been on the beach when a phase begins. A great wave may be called
// at any moment of a small one.
spec fn ticks_before(phase: Phase) -> Int {
  match phase {
    :lapping | :flooding => 0
    :sinking => Phase.lapping.ticks
    :swelling => Phase.lapping.ticks + Phase.sinking.ticks
    :backwash => Phase.flooding.ticks
  }
}

// A wave runs wherever it can. An ebb wets nothing, and ends with no water on the beach.
pub spec fn Tide.has_moved(
  self,
  before: Water,
  flood: Water,
  shore: Shore,
  land: Coast,
  beach: Sand,
) -> Bool {
  if @is_running_up() {
    flood.has_run_all_it_can(before, @wave(shore), land, beach, @is_racing())
  } else {
    every cell: Cell {
      if flood.is_wet(cell) {
        before.is_wet(cell) and (flood.arrivals[cell] == 0 or not @has_ebbed())
      }
    }
  }
}

// Water that has far to go covers one part in this many of the way on each tick.
const hurry_ticks = 30

// Drives the water up the beach, or draws it back so that it's gone when the phase ends.
pub fn Tide.move_water(self, edit flood: Water, shore: Shore, land: Coast, beach: Sand) {
  proved require flood.clock <= (ticks_before(@phase) + @age) * longest_tick
  claim @keeps_time_with(flood)
  claim never panics
  claim if (old flood).comes_from(land) { flood.comes_from(land) }
  claim @is_racing() or flood.has_run_fairly_from(old flood, beach)
  claim @has_moved(old flood, flood, shore, land, beach)
  claim if @phase == :flooding { flood.has_run_up_grooves(old flood, land, beach) }
  claim if @is_at_its_height() { flood.has_filled_grooves(old flood, land, beach) }
  claim flood.keeps_off_ridges(beach)
  claim if @is_running_up() { flood.has_stayed_if_joined(old flood, beach) }

  if @is_racing() {
    flood.race(land, beach, min(@phase.ticks - @age, hurry_ticks))
  }

  flood.give_way_to(beach)
  if @is_running_up() {
    flood.advance(@wave(shore), land, beach)
  } else {
    flood.retreat_to(wound_back(flood.clock, @phase.ticks - @age))
  }
}

// The shape of the wave that's running up. A great one stands above every groove on the beach.
fn Tide.wave(self, shore: Shore) -> Crest {
  claim never panics
  claim if @phase == :flooding {
    every cell: Cell { result.level(cell) >= water.groove_level }
  }

  if @phase == :flooding { return @crest(shore, 15 * slowing(@progress() * 4), rows) }
  @crest(shore, 4.5 * slowing(@progress()), u16(@age / 14))
}

// Takes an even share off the water's clock, so that the last tick leaves none. A way that's longer
// than a flood drains first and quickly, so that the rest of the beach isn't left with no time.
fn wound_back(clock: Tick, ticks_left: Int) -> Tick {
  require 1 <= ticks_left <= Phase.flooding.ticks
  claim if ticks_left == 1 or clock == 0 { result == 0 } else { result < clock }

  excess = max(clock - Phase.flooding.ticks, 0)
  (clock - excess / hurry_ticks) * (ticks_left - 1) / ticks_left
}

// Goes from 0 to 1 as water does up a slope, quickly at first and then coming to rest.
fn slowing(progress: F32) -> F32 { sin(saturate(progress) * pi / 2) }

// A swash that covers about this many rows, in lobes that are different for each wave.
fn Tide.crest(self, shore: Shore, swash: F32, reach: u16) -> Crest {
  edges = List<i32>.filled_by(columns, column => {
    x = F32(column) + 0.5
    lobes =
      0.45 + 0.8 * noise(vec2(x * 0.03, F32(@waves))) + 0.25 * noise(vec2(x * 0.11, F32(@waves)))
    i32(
      ((shore.row_at(x) - swash * lobes) * water.swash_slope).to_int_clamped(
        0,
        rows * water.swash_slope,
      )
    )
  })

  Crest { edges, reach }
}

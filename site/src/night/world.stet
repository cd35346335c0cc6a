// The whole night: the beach, the tide and the hatchlings. Nothing here draws.
import random { Rng }
import shading { Vec2 }
import ../rules/coast { Coast }
import ../rules/counter
import ../rules/damp { Damp }
import ../rules/grid { Cell }
import ../rules/light { Light }
import ../rules/marks { Marks }
import ../rules/sand { Sand }
import ../rules/sheen { Sheen }
import ../rules/water { Water }
import ./bearings
import ./colony { Colony }
import ./erosion
import ./finger { Press }
import ./landscape { Landscape }
import ./nests
import ./steering { Surroundings }
import ./tide { Lull, Tide, ticks_per_second }

// `untouched` is the sand as it was at first. Wild nests are laid across the middle `nesting_width`
// columns, so that a narrow window shows them all.
pub type World {
  pub readonly scenery: Landscape,
  pub readonly land: Coast,
  pub readonly beach: Sand,
  pub readonly moist: Damp,
  pub readonly scoops: Marks,
  pub readonly flood: Water,
  pub readonly glow: Light,
  pub readonly shine: Sheen,
  pub readonly turtles: Colony,
  pub readonly ticks: Size = 0,
  pub readonly sea: Tide,
  pub nesting_width: F32 = grid.size.x,
  pub has_wild_nests: Bool = true,
  untouched: Sand,
  ways: List<Vec2>,
  rng: Rng,
} where ways.size == grid.cell_count
  claim @sea.keeps_time_with(@flood)
  claim @flood.comes_from(@land)
  claim @turtles.keeps_off_driftwood(@land)
  claim @turtles.can_hatch(@land)

pub fn World.new(seed: Int) -> World {
  claim never panics

  var rng = random.new(seed)
  scenery = Landscape(edit rng)
  (land, beach) = (Coast(scenery.ground()), Sand.shaped(scenery.heights()))
  (flood, ways) = (Water(land), bearings.toward_the_moon(land, scenery.shore.bend))
  World {
    scenery,
    land,
    beach,
    moist: Damp(),
    scoops: Marks(),
    flood,
    glow: Light(),
    shine: Sheen(flood),
    turtles: Colony(),
    sea: Tide(),
    untouched: beach,
    ways,
    rng,
  }
}

pub fn World.touch(edit self, press: Press) {
  claim terminates
  claim never panics

  // A finger moves only sand, and leaves what's under it damp.
  claim identical(self, World { ..old self, beach: @beach, moist: @moist })

  press.apply(edit @beach, @land)
  @moist.dampen(press.fingertip(@land), press.tool == :scoop)
}

pub fn World.set_lull(edit self, seconds: Lull) {
  claim @sea.is_no_later_than(old @sea)

  @sea.lull = seconds
}

pub fn World.call_wave(edit self) {
  claim @sea.is_no_later_than(old @sea)

  @sea.call_wave()
}

// Moves the world on by one tick.
pub fn World.step(edit self) {
  claim terminates
  claim never panics except [counter.overflow]
  claim identical(@land, old @land)

  // Hatchlings and eggs make headway, without cheating. homecoming.stet goes on from here.
  claim @turtles.has_advanced_from(old @turtles, @land)
  claim @turtles.has_climbed_fairly(old @turtles, @land, old @beach)
  claim @turtles.has_ripened_from(old @turtles)

  // Damp sand dries by the clock alone.
  claim @moist.has_aged_from(old @moist)

  // Water runs wherever it can and nowhere else, and drains again.
  claim @sea.has_advanced_from(old @sea)
  claim @sea.has_moved(old @flood, @flood, @scenery.shore, @land, old @beach)
  claim if @sea.phase == :flooding { @flood.has_run_up_grooves(old @flood, @land, old @beach) }
  claim if @sea.is_at_its_height() { @flood.has_filled_grooves(old @flood, @land, old @beach) }
  claim @sea.is_racing() or @flood.has_run_fairly_from(old @flood, old @beach)
  claim @flood.keeps_off_ridges(old @beach)
  claim if @sea.is_running_up() { @flood.has_stayed_if_joined(old @flood, old @beach) }

  // Light follows the water, and lingers.
  claim @shine.has_followed(old @shine, @flood, old @beach, @sea.is_running_up())
  claim @glow.has_followed(old @glow, @flood)
  claim every cell: Cell {
    @flood.is_wet(cell) or @glow.glows[cell] <= (old @glow).glows[cell]
  }

  if @has_wild_nests and @is_time_to_lay() {
    @turtles.lay(nests.clutch(@nesting_width, @land, edit @rng))
  }

  @wake_nests()
  @ticks = counter.next(@ticks)
  @sea.step()
  @sea.move_water(edit @flood, @scenery.shore, @land, @beach)
  @glow.follow(@flood)
  @shine.follow(@flood, @beach, @sea.is_running_up())

  around = Surroundings {
    land: @land,
    bearings: @ways,
    flood: @flood,
    is_backwash: @sea.phase == :backwash,
  }

  @turtles.step(around, edit @beach, edit @rng)
  erosion.settle(edit @beach, @untouched, @moist, @is_breezy(), @ticks)
  @scoops.unmake(@moist.step(), @land)
}

// Brings the marks up to date with the finger and the hatchlings, and wakes those that are due.
fn World.wake_nests(edit self) {
  for dab in @moist.fresh {
    if dab.is_scoop {
      @scoops.scoop(dab.cells, @land, @ticks)
    } else {
      @scoops.unmake(dab.cells, @land)
    }
  }

  if @scoops.all.is_empty() { return }
  for crawler in @turtles.crawlers { @scoops.tread(crawler.journey.cell) }
  @scoops.ripen(@land, @ticks, @has_a_wave_just_ended())
  while @sea.is_calm() and @turtles.has_room_to_wake() and @scoops.wake() is some(head) {
    @turtles.wake_nest(head)
  }
}

fn World.has_a_wave_just_ended(self) -> Bool { @sea.is_calm() and @sea.calm == 0 and @ticks > 0 }

// A hatching follows each great wave. In a long lull, another comes when the beach is emptying.
fn World.is_time_to_lay(self) -> Bool {
  has_time = @sea.lull - @sea.calm / ticks_per_second > 15
  @sea.is_calm() and (@sea.calm == 0 or (has_time and @turtles.waiting() < 2000))
}

// A breeze follows each great wave too. It softens the old tracks, so that each tree is a new one.
fn World.is_breezy(self) -> Bool {
  has_had_a_wave = @sea.calm < @ticks
  has_had_a_wave and @sea.is_calm() and @sea.calm < 6 * ticks_per_second
}

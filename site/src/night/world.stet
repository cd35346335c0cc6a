// The whole night: the beach, the tide and the hatchlings. Nothing here draws.
//
// Here and in other files, claims spell out README.md's limits, such as 12,000 and 300, where the
// code uses constants. That way a constant that's changed by mistake fails a proof.
import random { Rng }
import shading { Vec2 }
import ../rules/coast { Coast }
import ../rules/counter
import ../rules/dabs { Dabs }
import ../rules/damp { Damp }
import ../rules/grid { Cell }
import ../rules/light { Light }
import ../rules/marks { Marks }
import ../rules/sand { Sand }
import ../rules/sheen { Sheen }
import ../rules/water { Water }
import ./bearings
import ./channels { Channels, is_bed_or_bank }
import ./colony { Colony }
import ./erosion
import ./finger { Press }
import ./imprint { Imprint }
import ./landscape { Landscape }
import ./nests
import ./steering { Surroundings }
import ./strokes { Stroke, Strokes }
import ./tending { tend }
import ./tide { Lull, Tide, ticks_per_second }

// `untouched` is the sand as it was at first, and `dabs` has what the marks have yet to see. Wild
// nests are laid across the middle `nesting_width` columns, so that a narrow window shows them all.
pub type World {
  pub readonly scenery: Landscape,
  pub readonly land: Coast,
  pub readonly beach: Sand,
  pub readonly damp: Damp,
  pub readonly channels: Channels,
  pub readonly marks: Marks,
  pub readonly strokes: Strokes,
  pub readonly flood: Water,
  pub readonly glow: Light,
  pub readonly sheen: Sheen,
  pub readonly turtles: Colony,
  pub readonly ticks: Size = 0,
  pub readonly tide: Tide,
  pub nesting_width: F32 = grid.size.x,
  pub has_wild_nests: Bool = true,
  dabs: Dabs,
  untouched: Sand,
  ways: List<Vec2>,
  rng: Rng,
} where ways.size == grid.cell_count
  claim @tide.keeps_time_with(@flood)
  claim @flood.comes_from(@land)
  claim @turtles.keeps_off_driftwood(@land)
  claim @turtles.can_hatch(@land)
  claim @marks.has_true_heads(@land)
  claim every cell: Cell {
    if @marks.has(cell) { @damp.has(cell) }
  }
  claim every cell: Cell {
    if @damp.has(cell) { @land.is_open(cell) }
  }
  claim @strokes.is_of(@land, @ticks)
  // The marks lag behind the finger only during a stroke, so a new one or Undo can rely on them.
  claim @dabs.all.is_empty() or @strokes.is_under_way()
  claim every dab in @dabs.all {
    every cell in dab.cells { @damp.has(cell) }
  }

pub fn World.new(seed: Int) -> World {
  claim never panics

  var rng = random.new(seed)
  scenery = Landscape(edit rng)
  (land, beach) = (Coast(scenery.ground()), Sand.shaped(scenery.heights()))
  (flood, ways) = (Water(land), bearings.toward_the_moon(land, scenery.shore.bend))
  World {
    scenery,
    land,
    beach,
    damp: Damp(),
    channels: Channels(),
    marks: Marks(),
    strokes: Strokes(),
    flood,
    glow: Light(),
    sheen: Sheen(flood),
    turtles: Colony(),
    tide: Tide(),
    dabs: Dabs(),
    untouched: beach,
    ways,
    rng,
  }
}

pub fn World.touch(edit self, press: Press) {
  claim terminates
  claim never panics

  // A finger moves only sand, and leaves what's under it damp. What it did is kept for Undo.
  claim identical(self, World {
    ..old self,
    beach: @beach,
    damp: @damp,
    channels: @channels,
    strokes: @strokes,
    dabs: @dabs,
  })

  claim @damp.has_spread_to(old @damp, press.fingertip(@land))

  // A heap takes no sand from a channel or its banks.
  claim press.tool != :heap or every cell: Cell {
    @beach.heights[cell] >= (old @beach).heights[cell]
      or not is_bed_or_bank(cell, old @beach, old @channels)
  }

  // The first touch of a stroke records how damp the sand was. With it, the last ten are kept.
  spec kept = (old @strokes).all
  claim if (old @strokes).is_under_way() or press.fingertip(@land).is_empty() {
    @strokes.has_kept(kept)
  } else {
    @strokes.all.last() is some(stroke)
      and identical(stroke, Stroke {
        ..stroke,
        damp: old @damp,
        channels: old @channels,
        began: @ticks,
        ended: none,
      })
      and identical(@strokes.all[..@strokes.all.size - 1], kept[max(kept.size + 1 - 10, 0)..])
  }

  fingertip = press.fingertip(@land)
  if not @strokes.is_under_way() and not fingertip.is_empty() {
    @strokes.begin(Stroke {
      imprint: Imprint(@beach),
      damp: @damp,
      channels: @channels,
      marks: @marks,
      began: @ticks,
    })
  }

  moves = press.apply(edit @beach, @channels, @land)
  @strokes.add(moves)
  match press.tool {
    :scoop => @channels.remember(fingertip)
    :heap => for move in moves { @channels.forget(move.from) }
  }

  @damp.dampen(fingertip)
  @dabs.add(fingertip, is_scoop: press.tool == :scoop)
}

// Ends the stroke, if the finger has made one. The marks catch up with it.
pub fn World.lift(edit self) {
  claim identical(self, World { ..old self, strokes: @strokes, marks: @marks, dabs: @dabs })
  claim (old @dabs).can_explain(old @marks, @marks)
  claim if (old @dabs).all.is_empty() { identical(@marks, old @marks) }
  claim @strokes.all.size == (old @strokes).all.size
  claim every k, stroke in (old @strokes).all {
    is_ending = k == @strokes.all.size - 1 and stroke.ended is none
    identical(@strokes.all[k], if is_ending { Stroke { ..stroke, ended: @ticks } } else { stroke })
  }

  @dabs.hand_to(edit @marks, @land, @ticks)
  @strokes.end(@ticks)
}

// Takes back the latest stroke, if there is one and it has ended.
pub fn World.undo(edit self) {
  claim terminates
  claim never panics

  // It doesn't turn back the night.
  claim identical(self, World {
    ..old self,
    beach: @beach,
    damp: @damp,
    channels: @channels,
    marks: @marks,
    strokes: @strokes,
  })

  // It takes back just the latest stroke, and only if that has ended.
  spec kept = (old @strokes).all
  spec can_undo = kept.size > 0 and kept[kept.size - 1].ended is not none
  claim if can_undo {
    identical(@strokes.all, kept[..kept.size - 1]) and @is_as_if_without(kept[kept.size - 1])
  } else {
    identical(self, old self)
  }

  // It gives no spent mark a second nest.
  claim @marks.has_stayed_spent(old @marks)

  stroke = @strokes.take_latest() else return
  stroke.imprint.erase(edit @beach)
  @damp = stroke.damp.after(@ticks - stroke.began).to_damp()
  @channels = stroke.channels
  @marks.go_back_to(stroke.marks, @damp, @land)
}

// The dampness and the marks are those that the stroke found, but for the drying since then.
spec fn World.is_as_if_without(self, stroke: Stroke) -> Bool {
  every cell: Cell {
    @damp.ticks_left[cell] == max(stroke.damp.ticks_left[cell] - (@ticks - stroke.began), 0)
      and @marks.has(cell) == (stroke.marks.has(cell) and @damp.has(cell))
  }
}

pub fn World.set_lull(edit self, seconds: Lull) {
  claim @tide.is_no_later_than(old @tide)

  @tide.lull = seconds
}

pub fn World.call_wave(edit self) {
  claim @tide.is_no_later_than(old @tide)

  @tide.call_wave()
}

// Moves the world on by one tick.
pub fn World.step(edit self) {
  claim terminates
  claim never panics except [counter.overflow]
  claim identical(@land, old @land)

  // Hatchlings and eggs make headway, without cheating. homecoming.stet goes on from here.
  claim @turtles.has_advanced_from(old @turtles, @land)
  claim @turtles.has_climbed_fairly(old @turtles, @land, old @beach)
  claim @turtles.has_ripened_from(old @turtles)

  // Damp sand dries by the clock alone.
  claim @damp.has_aged_from(old @damp)

  // A stroke is kept until five minutes after it ended, to the tick.
  claim @strokes.has_kept((old @strokes).recent(@ticks))

  // No egg is laid in a great wave. Without wild nests, the beach is never overfilled, and none is
  // laid on one that's dry.
  spec laid = (old @turtles).eggs_laid()
  claim if @turtles.eggs_laid() > laid { (old @tide).is_calm() }
  claim if @turtles.eggs_laid() > laid and not @has_wild_nests {
    @turtles.eggs_laid() - @turtles.home <= 12_000 and any cell: Cell { (old @damp).has(cell) }
  }

  // A mark that has woken a nest is spent until the hatching, but for what's heaped on or dries.
  claim (old self).has_a_wave_just_ended() or every cell: Cell {
    if (old @marks).is_at(cell, :spent)
        and not (old @dabs).has_heaped_on(cell)
        and @damp.has(cell) {
      @marks.is_at(cell, :spent)
    }
  }

  // Only a scoop adds to the number of marks.
  claim @marks.all.size <= (old @marks).all.size or (old @dabs).has_a_scoop()

  // Water runs wherever it can and nowhere else, and drains again.
  claim @tide.has_advanced_from(old @tide)
  claim @tide.has_moved(old @flood, @flood, @scenery.shore, @land, old @beach)
  claim if @tide.phase == :flooding { @flood.has_run_up_grooves(old @flood, @land, old @beach) }
  claim if @tide.is_at_its_height() { @flood.has_filled_grooves(old @flood, @land, old @beach) }
  claim @tide.is_racing() or @flood.has_run_fairly_from(old @flood, old @beach)
  claim @flood.keeps_off_ridges(old @beach)
  claim if @tide.is_running_up() { @flood.has_stayed_if_joined(old @flood, old @beach) }

  // Light follows the water, and lingers.
  claim @sheen.has_followed(old @sheen, @flood, old @beach, @tide.is_running_up())
  claim @glow.has_followed(old @glow, @flood)

  // This tick takes the night from `start` to `end`. A stroke that won't last it needs no more
  // work.
  (start, end) = (@ticks, counter.next(@ticks))
  @strokes.forget_old(end)

  // Nests come before the tide moves on, so that they're laid on the first tick of a calm. Wild
  // ones go first, or woken ones would crowd them out.
  if @has_wild_nests and @is_time_to_lay() {
    @turtles.lay(nests.clutch(@nesting_width, @land, edit @rng))
  }

  @tend_marks()
  @wake_nests()
  @ticks = end

  // Water moves before hatchlings wear the sand, so a dam works as it was heaped. Light follows it.
  @tide.step()
  @tide.move_water(edit @flood, @scenery.shore, @land, @beach)
  @glow.follow(@flood)
  @sheen.follow(@flood, @beach, @tide.is_running_up())

  around = Surroundings {
    land: @land,
    bearings: @ways,
    flood: @flood,
    is_backwash: @tide.phase == :backwash,
  }

  @turtles.step(around, edit @beach, edit @rng)

  // The sand dries last, so that the breeze spares a cell on its last damp tick too.
  erosion.settle(edit @beach, @untouched, @damp, @is_breezy(), end)
  @strokes.settle(@untouched, @damp, @is_breezy(), end, dried_until: start)
  @marks.unmake(@damp.step(), @land)
}

// Brings the marks up to date with the finger, the hatchlings and the time. Those that are kept for
// Undo go on too, but without the finger.
fn World.tend_marks(edit self) {
  claim identical(self, World { ..old self, marks: @marks, dabs: @dabs, strokes: @strokes })
  claim @dabs.all.is_empty() and @strokes.has_kept((old @strokes).all)
  claim @marks.has_no_nest_due_by_the_sea(@land)
  claim @marks.all.size <= (old @marks).all.size or (old @dabs).has_a_scoop()
  claim @has_a_wave_just_ended() or every cell: Cell {
    if (old @marks).is_at(cell, :spent) and not (old @dabs).has_heaped_on(cell) {
      @marks.is_at(cell, :spent)
    }
  }

  // The hatching that follows a great wave owes a nest to every mark that's inland.
  claim if @has_a_wave_just_ended() {
    every mark in @marks.all { (mark.stage == :due) == (@land.steps[mark.head] > 10) }
  }

  is_hatching = @has_a_wave_just_ended()
  @dabs.hand_to(edit @marks, @land, @ticks)
  tend(edit @marks, @damp.after(0), @turtles.crawlers, @land, @ticks, is_hatching)
  @strokes.tend_marks(@turtles.crawlers, @land, @ticks, is_hatching)
}

fn World.wake_nests(edit self) {
  proved require @marks.has_no_nest_due_by_the_sea(@land)
  spec earlier = (old @turtles).nests.size
  claim terminates
  claim identical(self, World { ..old self, marks: @marks, strokes: @strokes, turtles: @turtles })
  claim @turtles.has_only_gained_nests(old @turtles) and @strokes.has_kept((old @strokes).all)
  claim @marks.has_the_shape_of(old @marks) and @marks.has_stayed_spent(old @marks)

  // A nest wakes only in a calm, only if there's room, and only at a mark's head that's inland.
  claim @turtles.eggs_laid() == (old @turtles).eggs_laid()
    or (@tide.is_calm()
      and @turtles.eggs_laid() - @turtles.home <= 12_000
      and any cell: Cell { @damp.has(cell) })
  claim @has_woken_fairly(earlier, old @marks)

  // None is kept waiting for any other reason.
  claim if @tide.is_calm() and @turtles.eggs_laid() - @turtles.home <= 12_000 - 300 {
    every mark in @marks.all { mark.stage != :due }
  }

  while @tide.is_calm() and @turtles.has_room_to_wake() {
    invariant @marks.has_no_nest_due_by_the_sea(@land)
    invariant every cell: Cell {
      if @marks.is_at(cell, :due) { (old @marks).is_at(cell, :due) }
    }

    invariant @has_woken_fairly(earlier, old @marks)
    decreases max(colony.most_with_woken + @turtles.home - @turtles.eggs_laid(), 0)

    head = @marks.wake() else return
    @turtles.wake_nest(head)
    @strokes.note_nest(head)
  }
}

// Each nest from `first` on is at the head of a mark of its own, which was due and is now spent.
spec fn World.has_woken_fairly(self, first: Size, before: Marks) -> Bool {
  every k in first..@turtles.nests.size {
    head = grid.cell_at(@turtles.nests[k].center)
    @turtles.nests[k].eggs == 300
      and @land.steps[head] > 10
      and @marks.is_head(head)
      and before.is_at(head, :due)
      and @marks.is_at(head, :spent)
      and every j in first..k { grid.cell_at(@turtles.nests[j].center) != head }
  }
}

fn World.has_a_wave_just_ended(self) -> Bool { @tide.is_calm() and @tide.calm == 0 and @ticks > 0 }

// A hatching follows each great wave. In a long lull, another comes when the beach is emptying.
fn World.is_time_to_lay(self) -> Bool {
  has_time = @tide.lull - @tide.calm / ticks_per_second > 15
  @tide.is_calm() and (@tide.calm == 0 or (has_time and @turtles.waiting() < 2000))
}

// A breeze follows each great wave too. It softens the old tracks, so that each tree is a new one.
fn World.is_breezy(self) -> Bool {
  has_had_a_wave = @tide.calm < @ticks
  has_had_a_wave and @tide.is_calm() and @tide.calm < 6 * ticks_per_second
}

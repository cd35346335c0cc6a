// The strokes that can still be taken back. A stroke is all that one finger did to the sand between
// going down and lifting.
import ../rules/coast { Coast }
import ../rules/damp { Damp }
import ../rules/grid { Cell, rows }
import ../rules/marks { Marks }
import ../rules/sand { Sand }
import ./channels { Channels }
import ./erosion { settling_ticks }
import ./finger { Move }
import ./hatchling { Hatchling }
import ./imprint { Imprint }
import ./tending { tend }

pub const most_strokes = 10

// A stroke is kept for five minutes after it ends.
const keeping_ticks = 18_000

// `damp`, `channels` and `marks` are as it found them, on the tick `began`. They've not dried
// since, but the marks have gone on stirring, resting and waking.
pub data Stroke {
  imprint: Imprint,
  damp: Damp,
  channels: Channels,
  marks: Marks,
  began: Size,
  ended: Size? = none,
}

// The latest comes last.
pub type Strokes { pub readonly all: List<Stroke> = [] }
  claim @all.size <= most_strokes

pub fn Strokes.new() -> Strokes { Strokes {} }

// They were all made on this coast, by the tick `now`.
pub spec fn Strokes.is_of(self, land: Coast, now: Int) -> Bool {
  every stroke in @all {
    stroke.began <= now and every cell: Cell { not stroke.damp.has(cell) or land.is_open(cell) }
  }
}

// It has just these strokes, with the same record of when each was made and how damp the sand was.
pub spec fn Strokes.has_kept(self, strokes: [Stroke]) -> Bool {
  @all.size == strokes.size and every k, stroke in strokes {
    identical(@all[k], Stroke { ..stroke, imprint: @all[k].imprint, marks: @all[k].marks })
  }
}

// Those that are under way, or ended less than five minutes ago.
pub spec fn Strokes.recent(self, now: Int) -> [Stroke] {
  @all.filter(stroke => now - (stroke.ended else now) < 5 * 60 * 60)
}

pub fn Strokes.is_under_way(self) -> Bool { @all.last() is some(latest) and latest.ended is none }

pub fn Strokes.ended_count(self) -> Size { @all.count(stroke => stroke.ended is not none) }

pub fn Strokes.begin(edit self, take stroke: Stroke) {
  if @all.size == most_strokes { @all.remove(0) }
  @all.push(stroke)
}

pub fn Strokes.add(edit self, moves: [Move]) {
  if edit @all.last() is some(latest) { latest.imprint.add(moves) }
}

pub fn Strokes.end(edit self, now: Size) {
  if @is_under_way() { @all[@all.size - 1].ended = now }
}

pub fn Strokes.take_latest(edit self) -> Stroke? {
  if @is_under_way() { none } else { @all.pop() }
}

// Call this once a tick. The marks that each stroke found go on as they would have without it.
pub fn Strokes.tend_marks(
  edit self,
  crawlers: [Hatchling],
  land: Coast,
  now: Size,
  is_hatching: Bool,
) {
  proved require @is_of(land, now)
  claim @has_kept(old @all)

  for edit stroke in @all {
    tend(edit stroke.marks, stroke.damp.after(now - stroke.began), crawlers, land, now, is_hatching)
  }
}

pub fn Strokes.note_nest(edit self, head: Cell) {
  claim @has_kept(old @all)

  for edit stroke in @all { stroke.marks.spend(head) }
}

pub fn Strokes.forget_old(edit self, now: Int) {
  proved require 0 <= now
  claim identical(@all, (old self).recent(now))

  @all.retain(stroke => now - (stroke.ended else now) < keeping_ticks)
}

// Settles the imprints as `erosion.settle` does the real beach. `damp` is the real beach's, which
// has dried until the tick `dried_until`, and each stroke's record is read as of that tick too.
pub fn Strokes.settle(
  edit self,
  untouched: Sand,
  damp: Damp,
  is_breezy: Bool,
  now: Size,
  dried_until: Size,
) {
  proved require every stroke in @all { stroke.began <= dried_until }
  claim @has_kept(old @all)

  for row in now % settling_ticks..rows by settling_ticks {
    // A stroke's beaches have the earlier strokes on them, so their sand has to be blown too.
    var is_blown = false
    for k in 0..@all.size {
      if is_breezy and not is_blown { is_blown = @all[k].imprint.differs_in(row) }

      // The sand was as damp after a stroke as the next one found it.
      before = @all[k].damp.after(dried_until - @all[k].began)
      after = if k + 1 < @all.size {
        @all[k + 1].damp.after(dried_until - @all[k + 1].began)
      } else {
        damp.after(0)
      }

      @all[k].imprint.settle(row, untouched, before, after, is_blown, now)
    }
  }
}

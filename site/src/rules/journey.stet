// Why every hatchling reaches the sea.
//
// A hatchling goes wherever it wishes, as long as it keeps getting nearer to the sea than it has
// ever been. If it doesn't, its patience runs out, and it takes the shortest way until it does. It
// can't climb a steep step, but it scrabbles at one harder and harder, until the step is a ramp.
import ./coast { Coast }
import ./grid { Cell }
import ./sand { Sand }

// The highest step that a hatchling can climb, in grains.
pub const max_climb = 380

// How many strides a hatchling will take without getting any nearer.
pub const full_patience = 48

type Steps = Int where 0 <= it <= coast.no_way
type Patience = Int where 0 <= it <= full_patience

// How many grains the next scrabble can pull down.
type Effort = Int where 0 <= it <= sand.max_height

const effort_gain = 3

// `nearest` is the fewest steps from the sea that the hatchling has been.
pub type Journey {
  pub readonly cell: Cell,
  pub readonly patience: Patience = full_patience,
  nearest: Steps,
  effort: Effort = 0,
}

pub fn Journey.new(cell: Cell, land: Coast) -> Journey {
  claim result.cell == cell and result.effort == 0

  Journey { cell, nearest: land.steps[cell] }
}

// The most strides that it can take to get up one step, to follow a shortest way, to get nearer
// than ever before, and to reach the sea. These are far more than it ever does take.
const longest_climb = sand.max_height + 1
const longest_march = (coast.no_way + 1) * longest_climb
const longest_gain = full_patience + longest_march + 1
pub const longest_journey = (coast.no_way + 1) * longest_gain

// With the worst of luck and of meddling, it's in the sea after this many more strides.
pub spec fn Journey.most_strides_left(self, land: Coast) -> Int {
  claim 0 <= result < longest_journey

  marching = land.steps[@cell] * longest_climb + sand.max_height - @effort
  @nearest * longest_gain + (if @patience > 0 { @patience + longest_march } else { marching })
}

// The highest step that its next stride can take, by scrabbling it down first.
pub spec fn Journey.highest_step(self) -> Int { max_climb + 2 * (@effort + effort_gain) }

// Its strength comes only from scrabbling, a little at a time, and is spent on one step.
pub spec fn Journey.has_scrabbled_fairly_from(self, before: Journey) -> Bool {
  @effort <= (if @cell == before.cell { before.effort + effort_gain } else { 0 })
}

// Takes one stride, toward `wish` if that's allowed.
pub fn Journey.stride(edit self, wish: Cell, land: Coast, edit beach: Sand) {
  spec from = old @cell

  // It always makes headway, whatever it wishes and however the sand lies.
  claim if land.is_open(from) and not land.is_sea(from) {
    @most_strides_left(land) < (old self).most_strides_left(land)
  }

  // It doesn't cheat, by jumping, crossing driftwood or climbing a wall that's still standing.
  claim grid.are_touching(from, @cell)
  claim if land.is_open(from) { land.is_open(@cell) }
  claim beach.heights[@cell] - beach.heights[from] <= max_climb
  claim (old beach).rise(from, @cell) <= (old self).highest_step()
  claim beach.differs_only_near(old beach, from, 1)
  claim @has_scrabbled_fairly_from(old self)

  target = @target(wish, land)
  @scrabble(target, edit beach)
  if target != @cell and beach.rise(@cell, target) <= max_climb { (@cell, @effort) = (target, 0) }

  if land.steps[@cell] < @nearest {
    (@nearest, @patience) = (land.steps[@cell], full_patience)
  } else if @patience > 0 {
    @patience -= 1
  }
}

// The cell that a stride will try for.
pub fn Journey.target(self, wish: Cell, land: Coast) -> Cell {
  is_allowed = @patience > 0 and grid.are_touching(@cell, wish) and land.is_open(wish)
  if is_allowed { wish } else { land.seaward(@cell) }
}

// Pulls sand off a step that's too high, and under the hatchling. That lowers a wall and fills a
// pit at once, so each grain counts twice.
fn Journey.scrabble(edit self, target: Cell, edit beach: Sand) {
  excess = beach.rise(@cell, target) - max_climb
  if excess <= 0 { return }
  @effort = min(@effort + effort_gain, sand.max_height)
  beach.move(target, @cell, min(@effort, excess.ceil_div(2)))
}

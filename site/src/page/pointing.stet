// Tells shaping the sand from moving the view. It has no vars, so a test can press any button.
import shading { Vec2, sqrt, vec2 }
import extra/gestures { Motion, Pointers }
import ../night/finger { Press, Tool }
import ../night/strokes { most_strokes }
import ./viewpoint { Viewpoint }

// A tap counts as this many presses.
const presses_per_poke = 4

// A finger that's held still digs on, after a pause in which a second finger may join it to pinch.
const ticks_before_digging = 14
const ticks_per_press = 4

// The finger that's in the sand. `pixel` is its place in the window.
data Grip { tool: Tool, pixel: Vec2, still_ticks: Int = 0, has_pressed: Bool = false }

// A `lift` ends a stroke.
pub type Act = press(Press) | lift | undo

// `strokes` is how many there will be to take back, once the world has been given the `acts`.
pub type Hand {
  grip: Grip? = none,
  pointers: Pointers = Pointers(),
  acts: List<Act> = [],
  pub strokes: Int = 0,
}

pub fn Hand.new() -> Hand { Hand {} }

pub fn Hand.is_in_the_sand(self) -> Bool { @grip is not none }

// One finger or the main button shapes the sand. Two fingers or another button move the view.
pub fn Hand.put_down(edit self, event: PointerEvent, tool: Tool) {
  @let_go()
  @pointers.press(event)
  is_shaping = @pointers.count() == 1 and event.button == 0
  used = if event.shift { tool.opposite() } else { tool }
  if is_shaping { @grip = Grip { tool: used, pixel: pixel_of(event) } }
}

// Returns how the view should move, if it should.
pub fn Hand.slide(edit self, event: PointerEvent, seen: Viewpoint) -> Motion? {
  motion = try @pointers.move(event)
  held = @grip else return motion
  @grip = Grip { tool: held.tool, pixel: pixel_of(event) }
  @make(held.press(seen).dragged_to(seen.point_under(pixel_of(event))))
  none
}

pub fn Hand.lift(edit self, event: PointerEvent, seen: Viewpoint) {
  is_tap = @pointers.lift(event)
  if is_tap and @grip is some(held) { @make(List.filled(presses_per_poke, held.press(seen))) }
  @let_go()
}

pub fn Hand.cancel(edit self, event: PointerEvent) {
  @pointers.cancel(event)
  @let_go()
}

fn Hand.make(edit self, presses: [Press]) {
  for press in presses { @acts.push(:press(press)) }
  if edit @grip is some(held) { held.has_pressed = true }
}

fn Hand.let_go(edit self) {
  if @grip.take()?.has_pressed != true { return }
  @acts.push(:lift)
  @strokes = min(@strokes + 1, most_strokes)
}

pub fn Hand.can_undo(self) -> Bool { @strokes > 0 and not @is_in_the_sand() }

pub fn Hand.undo(edit self) {
  if not @can_undo() { return }
  @acts.push(:undo)
  @strokes -= 1
}

// Nothing that was done to one beach is done to the next, or taken back there.
pub fn Hand.leave_beach(edit self) {
  (@acts, @strokes) = ([], 0)
  if edit @grip is some(held) { held.has_pressed = false }
}

// Call this once a tick. It returns what has been done since the last.
pub fn Hand.take_acts(edit self, seen: Viewpoint) -> List<Act> {
  if @grip is some(held) {
    is_due = held.still_ticks >= ticks_before_digging and held.still_ticks % ticks_per_press == 0
    @grip = Grip { ..held, still_ticks: held.still_ticks + 1 }
    if is_due { @make([held.press(seen)]) }
  }

  replace(edit @acts, [])
}

// From nearer, a finger covers less sand.
fn Grip.press(self, seen: Viewpoint) -> Press {
  Press { tool: @tool, at: seen.point_under(@pixel), radius: 1.5 + 3 / sqrt(seen.zoom) }
}

fn pixel_of(event: PointerEvent) -> Vec2 { vec2(F32(event.x), F32(event.y)) }

// Tells shaping the sand from moving the view. It has no vars, so a test can press any button.
import shading { Vec2, sqrt, vec2 }
import extra/gestures { Motion, Pointers }
import ../night/finger { Press, Tool }
import ./viewpoint { Viewpoint }

// A tap counts as this many presses.
const presses_per_poke = 4

// A finger that's held still digs on, after a pause in which a second finger may join it to pinch.
const ticks_before_digging = 14
const ticks_per_press = 4

// The finger that's in the sand. `pixel` is its place in the window.
data Grip { tool: Tool, pixel: Vec2, still_ticks: Int = 0 }

pub type Hand { grip: Grip? = none, pointers: Pointers = Pointers(), presses: List<Press> = [] }

pub fn Hand.new() -> Hand { Hand {} }

pub fn Hand.is_in_the_sand(self) -> Bool { @grip is not none }

// One finger or the main button shapes the sand. Two fingers or another button move the view.
pub fn Hand.put_down(edit self, event: PointerEvent, tool: Tool) {
  @pointers.press(event)
  is_shaping = @pointers.count() == 1 and event.button == 0
  used = if event.shift { tool.opposite() } else { tool }
  @grip = if is_shaping { Grip { tool: used, pixel: pixel_of(event) } } else { none }
}

// Returns how the view should move, if it should.
pub fn Hand.slide(edit self, event: PointerEvent, seen: Viewpoint) -> Motion? {
  motion = try @pointers.move(event)
  held = @grip else return motion
  @presses.extend(held.press(seen).dragged_to(seen.point_under(pixel_of(event))))
  @grip = Grip { tool: held.tool, pixel: pixel_of(event) }
  none
}

pub fn Hand.lift(edit self, event: PointerEvent, seen: Viewpoint) {
  is_tap = @pointers.lift(event)
  if is_tap and @grip is some(held) {
    @presses.extend(List.filled(presses_per_poke, held.press(seen)))
  }

  @grip = none
}

pub fn Hand.cancel(edit self, event: PointerEvent) {
  @pointers.cancel(event)
  @grip = none
}

// Call this once a tick. It returns the presses that have been made since the last.
pub fn Hand.take_presses(edit self, seen: Viewpoint) -> List<Press> {
  if @grip is some(held) {
    is_due = held.still_ticks >= ticks_before_digging and held.still_ticks % ticks_per_press == 0
    if is_due { @presses.push(held.press(seen)) }
    @grip = Grip { ..held, still_ticks: held.still_ticks + 1 }
  }

  replace(edit @presses, [])
}

// From nearer, a finger covers less sand.
fn Grip.press(self, seen: Viewpoint) -> Press {
  Press { tool: @tool, at: seen.point_under(@pixel), radius: 1.5 + 3 / sqrt(seen.zoom) }
}

fn pixel_of(event: PointerEvent) -> Vec2 { vec2(F32(event.x), F32(event.y)) }

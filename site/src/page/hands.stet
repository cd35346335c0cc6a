// Turns the pointer into presses on the sand, and into pans and zooms.
import shading { Vec2, sqrt, vec2 }
import extra/gestures { Motion }
import ../night/finger { Press, Tool }
import ./viewpoint { Viewpoint }

// A tap counts as this many presses.
const presses_per_poke = 4

// A finger that's held still digs on, after a pause in which a second finger may join it to pinch.
const ticks_before_digging = 14
const ticks_per_press = 4

const following_zoom: F32 = 7

pub type Gaze = free | following | returning

pub var gaze = Gaze.free
pub var tool = Tool.scoop
pub var seen = Viewpoint()

// The finger that's in the sand. `pixel` is its place in the window.
data Grip { tool: Tool, pixel: Vec2, still_ticks: Int = 0 }

var grip: Grip? = none
var pointers = gestures.Pointers()
var presses: List<Press> = []

pub fn choose(chosen: Tool) { @tool = chosen }

pub fn resize(window: Vec2) {
  if window != @seen.window { @seen.resize(window) }
}

pub fn move_view(motion: Motion) {
  @gaze = :free
  @seen.follow(motion)
}

pub fn toggle_following() {
  @gaze = if @gaze == :following { :returning } else { :following }
}

// Moves a view that's gliding by itself. It holds still while a finger is in the sand.
pub fn glide(companion: Vec2?, seconds: F32) {
  if @grip is not none { return }
  match @gaze {
    :free => return
    :following => @seen.glide(companion else return, following_zoom, seconds)
    :returning => {
      // Aiming a little too far out makes it arrive.
      @seen.glide(@seen.center, 0.9, seconds)
      if @seen.zoom == 1 { @gaze = :free }
    }
  }
}

// One finger or the main button shapes the sand. Two fingers or another button move the view.
pub fn put_down(event: PointerEvent) {
  @pointers.press(event)
  is_shaping = @pointers.count() == 1 and event.button == 0
  used = if event.shift { @tool.opposite() } else { @tool }
  @grip = if is_shaping { Grip { tool: used, pixel: pixel_of(event) } } else { none }
}

pub fn slide(event: PointerEvent) {
  motion = @pointers.move(event) else return
  held = @grip else return move_view(motion)
  @presses.extend(press_of(held).dragged_to(@seen.point_under(pixel_of(event))))
  @grip = Grip { tool: held.tool, pixel: pixel_of(event) }
}

pub fn lift(event: PointerEvent) {
  is_tap = @pointers.lift(event)
  if is_tap and @grip is some(held) {
    @presses.extend(List.filled(presses_per_poke, press_of(held)))
  }

  @grip = none
}

pub fn cancel(event: PointerEvent) {
  @pointers.cancel(event)
  @grip = none
}

// Call this once a tick. It returns the presses that have been made since the last.
pub fn take_presses() -> List<Press> {
  if @grip is some(held) {
    is_due = held.still_ticks >= ticks_before_digging and held.still_ticks % ticks_per_press == 0
    if is_due { @presses.push(press_of(held)) }
    @grip = Grip { ..held, still_ticks: held.still_ticks + 1 }
  }

  replace(edit @presses, [])
}

// From nearer, a finger covers less sand.
fn press_of(held: Grip) -> Press {
  Press { tool: held.tool, at: @seen.point_under(held.pixel), radius: 1.5 + 3 / sqrt(@seen.zoom) }
}

fn pixel_of(event: PointerEvent) -> Vec2 { vec2(F32(event.x), F32(event.y)) }

// Turns the pointer into presses on the sand, and into pans and zooms.
import shading { Vec2, vec2 }
import extra/gestures { Motion }
import ../night/finger { Tool }
import ./pointing { Act, Hand }
import ./viewpoint { Viewpoint }

const following_zoom: F32 = 7

pub type Gaze = free | following | returning

pub var gaze = Gaze.free
pub var tool = Tool.scoop
pub var seen = Viewpoint()

var hand = Hand()

pub live can_undo = @hand.can_undo()

pub fn choose(chosen: Tool) { @tool = chosen }

pub fn resize(window: Vec2) {
  if window != @seen.window { @seen.resize(window) }
}

pub fn move_view(motion: Motion) {
  @gaze = :free
  @seen.follow(motion)
}

pub fn toggle_following() {
  @gaze = if @gaze == :following { :returning } else { :following }
}

// Moves a view that's gliding by itself. It holds still while a finger is in the sand.
pub fn glide(companion: Vec2?, seconds: F32) {
  if @hand.is_in_the_sand() { return }
  match @gaze {
    :free => return
    :following => @seen.glide(companion else return, following_zoom, seconds)
    :returning => {
      // Aiming a little too far out makes it arrive.
      @seen.glide(@seen.center, 0.9, seconds)
      if @seen.zoom == 1 { @gaze = :free }
    }
  }
}

// This measures the window too, since a finger may come before any frame has.
pub fn put_down(event: PointerEvent) {
  resize(vec2(F32(event.width), F32(event.height)))
  @hand.put_down(event, @tool)
}

pub fn slide(event: PointerEvent) { move_view(@hand.slide(event, @seen) else return) }
pub fn lift(event: PointerEvent) { @hand.lift(event, @seen) }
pub fn cancel(event: PointerEvent) { @hand.cancel(event) }
pub fn undo() { @hand.undo() }
pub fn leave_beach() { @hand.leave_beach() }

// Call these once a tick, before it and after.
pub fn take_acts() -> List<Act> { @hand.take_acts(@seen) }
pub fn set_strokes(count: Size) { @hand.strokes = count }

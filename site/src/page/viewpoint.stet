// Which part of the beach the window shows. The beach always fills the window.
import shading { Camera2d, Vec2, clamp, exp, saturate, vec2 }
import extra/gestures { Motion }
import ../night/landscape { cove_row }
import ../night/tide { ticks_per_second }
import ../rules/grid

pub const closest_zoom: F32 = 12

// The caption and the controls lie within this many pixels of the window's edges.
const margin: F32 = 110

// No hatchling covers more cells than this in a second.
const top_speed = F32(ticks_per_second)

// `window` is in the page's pixels. At a `zoom` of 1, as much of the beach shows as can.
pub type Viewpoint {
  pub readonly center: Vec2 = grid.size / 2,
  pub readonly zoom: F32 = 1,
  pub readonly window: Vec2 = grid.size,
}

pub fn Viewpoint.new() -> Viewpoint { Viewpoint {} }

// How many cells across and down the window shows when it's zoomed all the way out.
pub fn Viewpoint.widest(self) -> Vec2 {
  @window * min(grid.size.x / @window.x, grid.size.y / @window.y)
}

pub fn Viewpoint.camera(self) -> Camera2d {
  size = @widest() / @zoom
  Camera2d { top_left: @center - size / 2, size }
}

pub fn Viewpoint.point_under(self, pixel: Vec2) -> Vec2 {
  camera = @camera()
  camera.top_left + camera.size * pixel / @window
}

pub fn Viewpoint.resize(edit self, window: Vec2) {
  @window = window.max(vec2(1, 1))
  @stay_on_beach()
}

// Pans and zooms so that the sand under a gesture stays under it.
pub fn Viewpoint.follow(edit self, motion: Motion) {
  now_at = vec2(F32(motion.x), F32(motion.y))
  held = @point_under(now_at - vec2(F32(motion.dx), F32(motion.dy)))
  @zoom = clamp(@zoom * F32(motion.scale), 1, closest_zoom)
  @center += held - @point_under(now_at)
  @stay_on_beach()
}

// Eases part of the way toward another view. That alone would trail far behind a quick hatchling,
// so while `center` is in the margin or beyond it, the view also gains on it faster than one can
// run.
pub fn Viewpoint.glide(edit self, center: Vec2, zoom: F32, seconds: F32) {
  // These are shares of the window, from its middle.
  clear = (vec2(0.5, 0.5) - vec2(margin, margin) / @window).max(Vec2.zero())
  leash = (((center - @center).abs() - top_speed * seconds) / @camera().size).max(clear)

  @center = @center.mix(center, 1 - exp(-seconds * 2.5))
  @zoom = clamp(@zoom * (zoom / @zoom).pow(1 - exp(-seconds * 1.8)), 1, closest_zoom)
  reach = leash * @camera().size
  @center = @center.max(center - reach).min(center + reach)
  @stay_on_beach()
}

// The middle of the widest view. That has the shore equally far down any window, however low it is.
fn Viewpoint.home(self) -> Vec2 {
  (grid.size / 2).mix(vec2(grid.size.x / 2, cove_row), 1 - @widest().y / grid.size.y)
}

// From twice as close the view can go anywhere on the beach, and zooming out draws it back home.
fn Viewpoint.stay_on_beach(edit self) {
  (freedom, half) = (saturate(@zoom - 1), @camera().size / 2)
  first = (@home() - @widest() / 2).mix(Vec2.zero(), freedom)
  last = (@home() + @widest() / 2).mix(grid.size, freedom)
  @center = @center.max(first + half).min(last - half)
}

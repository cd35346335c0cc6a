// One hatchling's body, cut out of a quad. In its own space, x runs toward its nose and y to its
// side, and a unit is about a cell.
import math { pi }
import shading {
  Quad, Rgb, Rgba, Vec2, abs, black, direction, fract, mix, rgb, saturate, sign, sin, smoothstep,
  vec2,
}
import ./scene { Scene, glint, lighting, moonlight, normal_of, shadow, to_moon }

const shell_brown = rgb(0.095, 0.06, 0.04)
const shell_olive = rgb(0.045, 0.062, 0.055)
const skin = rgb(0.055, 0.06, 0.068)
const pale_trim = rgb(0.5, 0.48, 0.42)

// `beat` is the angle that its flippers have reached in their cycle. `afloat` is 1 in the water
// and 0 on the sand, and `opacity` is low while it's under either.
pub data Turtle { at: Vec2, facing: Vec2, beat: F32, nature: F32, afloat: F32, opacity: F32 }

fn Turtle.size(self) -> F32 { 0.88 - 0.16 * @nature }

pub fn Turtle.quad(self) -> Quad { Quad.square(@at, 1.5) }

// On the sand, its body swings from side to side with each pull.
fn Turtle.forward(self) -> Vec2 { @facing.rotate(direction(sin(@beat) * 0.13 * (1 - @afloat))) }

fn Turtle.to_own_space(self, point: Vec2) -> Vec2 {
  (point - @at).rotate(@forward() * vec2(1, -1)) / @size()
}

pub fn Turtle.color_at(self, now: Scene, point: Vec2) -> Rgba? {
  own = @to_own_space(point)
  (shell, head, flippers) = (shell_distance(own), head_distance(own), @flipper_distance(own))
  edge = now.pixel * 0.7
  cover = smoothstep(edge, -edge, min(min(shell, head), flippers))
  if cover <= 0 { return none }

  // From afar the markings would only be noise, so they fade, and the stream is dark and smooth.
  detail = smoothstep(0.2, 0.06, now.pixel)
  flipper_tint = skin.mix(pale_trim, smoothstep(-0.05, 0.01, flippers) * 0.45 * detail)
  color = @shade(flipper_tint, vec2(0, 0))
    .mix(@head_color(own, detail), smoothstep(edge, -edge, head))
    .mix(@shell_color(own, detail), smoothstep(edge, -edge, shell))
  (color * now.dimming() * mix(0.55, 1, detail)).with_alpha(cover * @opacity)
}

// Up close this is the body's own shadow. From afar it spreads, so that a crowd runs together.
pub fn Turtle.shadow_quad(self) -> Quad { Quad.square(@at - to_moon.xy() * 0.3, 1.8) }

pub fn Turtle.shadow_at(self, now: Scene, point: Vec2) -> Rgba {
  (high, low) =
    (@to_own_space(point + to_moon.xy() * 0.42), @to_own_space(point + to_moon.xy() * 0.14))
  outline = min(min(shell_distance(high), head_distance(high)), @flipper_distance(low))
  sharp = smoothstep(0.12, -0.1, outline) * 0.6
  spread = smoothstep(1.7, 0.3, (point + to_moon.xy() * 0.3 - @at).length()) * 0.55
  darkness = mix(sharp, spread, smoothstep(0.07, 0.22, now.pixel))
  shadow.with_alpha(darkness * @opacity * (1 - @afloat))
}

// ## Shapes
// Each of these is roughly the distance to an outline, and is negative inside it.

// The shell is an egg that narrows toward the tail. This is 1 long at its rim.
fn across_shell(own: Vec2) -> Vec2 { own / vec2(0.62, max(0.48 + own.x * 0.13, 0.1)) }
fn across_head(own: Vec2) -> Vec2 { (own - vec2(0.75, 0)) / vec2(0.3, 0.23) }
fn shell_distance(own: Vec2) -> F32 { (across_shell(own).length() - 1) * 0.5 }
fn head_distance(own: Vec2) -> F32 { (across_head(own).length() - 1) * 0.22 }

// It crawls with one front flipper and the opposite back one, and swims with both sides together.
fn Turtle.flipper_distance(self, own: Vec2) -> F32 {
  phase = @beat + (if own.y < 0 { pi * (1 - @afloat) } else { 0 })
  side = vec2(own.x, abs(own.y))
  shoulder = vec2(0.36, 0.28)
  wrist = shoulder + direction(1.4 + sin(phase) * 0.6) * 0.38
  tip = wrist + direction(2.1 + sin(phase - 0.4) * 0.6) * 0.46
  hip = vec2(-0.42, 0.2)
  toe = hip + direction(2.4 - sin(phase) * 0.45) * 0.29
  front = min(taper(side, shoulder, wrist, 0.1, 0.155), taper(side, wrist, tip, 0.155, 0.05))
  min(front, taper(side, hip, toe, 0.08, 0.125))
}

fn taper(point: Vec2, from: Vec2, to: Vec2, from_radius: F32, to_radius: F32) -> F32 {
  along = saturate((point - from).dot(to - from) / (to - from).length_squared())
  (point - from.mix(to, along)).length() - mix(from_radius, to_radius, along)
}

// ## Colors

fn Turtle.shell_color(self, own: Vec2, detail: F32) -> Rgb {
  across = across_shell(own)
  rim = smoothstep(0.86, 1, across.length())
  marking = max(seams(across) * 0.2, rim * 0.4) * detail
  tint = shell_brown.mix(shell_olive, fract(@nature * 37)).mix(pale_trim, marking)
  @shade(tint, across * (0.7 + across.length_squared()))
}

// The lines between the plates: a row down the spine, and a staggered row on each side.
fn seams(across: Vec2) -> F32 {
  zigzag = abs(fract(across.x * 2) - 0.5)
  from_spine = abs(across.y) - 0.22 - zigzag * 0.3
  crosswise = if from_spine < 0 { zigzag } else { 0.5 - zigzag }
  smoothstep(0.07, 0.01, min(abs(from_spine), crosswise * 0.7))
}

fn Turtle.head_color(self, own: Vec2, detail: F32) -> Rgb {
  from_eye = (vec2(own.x, abs(own.y)) - vec2(0.85, 0.145)).length()
  lid = smoothstep(0.1, 0.06, from_eye) * 0.3 * detail
  @shade(skin.mix(pale_trim, lid), across_head(own) * 1.2)
    .mix(black, smoothstep(0.065, 0.045, from_eye))
}

// Wet skin in moonlight. `bulge` is the way that the surface tips, in the turtle's own space.
fn Turtle.shade(self, tint: Rgb, bulge: Vec2) -> Rgb {
  normal = normal_of(-bulge.rotate(@forward()))
  tint * lighting(normal, 1) + moonlight * (glint(normal, 36) * 0.2)
}

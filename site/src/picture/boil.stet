// The sand over a nest, which swells into a pale dome and boils before its hatchlings break
// through.
import shading { Quad, Rgb, Rgba, Vec2, exp, mix, noise, rgb, saturate, sin, smoothstep, vec2 }
import ../night/nests { Nest, swelling_ticks }
import ./dry_sand { grain }
import ./scene { Scene, lighting, moonlight, normal_of }

// Loose sand that has been pushed up is paler than the beach.
const loosened = rgb(0.85, 0.72, 0.55)

// `vigor` goes from 0 to 1, and `heave` is how much of it is still held under the sand. `ripple` is
// how far a woken nest's first shudder has spread, from 0 to 1.
pub data Boil { center: Vec2, radius: F32, vigor: F32, heave: F32, ripple: F32 }

// A wild nest starts to stir a couple of seconds before it opens, and a woken one in a rush. Each
// sinks back once it has opened, and calms as it empties.
pub fn Boil.new(nest: Nest) -> Boil {
  age = F32(nest.age)
  risen = if nest.is_woken {
    smoothstep(-swelling_ticks, -24, age)
  } else {
    smoothstep(-200, -60, age)
  }

  vigor = risen * smoothstep(0, 10 + nest.radius * 20, F32(nest.eggs))
  Boil {
    center: nest.center,
    radius: (2 + nest.radius * 2.8) * mix(0.4, 1, risen),
    vigor,
    heave: smoothstep(150, 10, age),
    ripple: if nest.is_woken { saturate((age + swelling_ticks) / 80) } else { 1 },
  }
}

// A shudder spreads this many cells.
const ripple_reach = 20

pub fn Boil.quad(self) -> Quad {
  Quad.square(@center, if @ripple < 1 { ripple_reach + 3 } else { @radius })
}

pub fn Boil.color_at(self, now: Scene, point: Vec2) -> Rgba {
  distance = (point - @center).length()
  here = @height_at(point, now.time)
  slope = vec2(
    @height_at(point + vec2(0.25, 0), now.time) - here,
    @height_at(point + vec2(0, 0.25), now.time) - here,
  ) * 4

  // Grains that are thrown up flash in the moonlight.
  flying = moonlight * (now.specks(point + vec2(0, now.time * 5), 1.3, 14) * @heave * 3)
  light = lighting(normal_of(slope), 1) + moonlight * (0.03 + 0.05 * @heave)
  edge = distance * (0.85 + 0.4 * noise(point * 0.6))
  cover = @vigor * smoothstep(@radius * 0.85, @radius * 0.3, edge) * mix(0.7, 1, @heave)
  shade = (moonlight * 0.5).mix(loosened * light + flying, saturate(cover * 8))

  // A great wave's light shows through it.
  opacity = max(cover, @ring_at(point, distance)) * (1 - 0.7 * now.plankton)
  (shade * grain(now, point) * now.dimming()).with_alpha(opacity)
}

// A dome, on which blisters rise and sink.
fn Boil.height_at(self, point: Vec2, time: F32) -> F32 {
  distance = (point - @center).length()
  blisters = noise(point * 0.8) * sin(noise(point * 0.45 + 9) * 9 + time * 6 - distance * 0.5)
  smoothstep(@radius, 0, distance) * @radius * mix(0.08, 0.24, @heave) + blisters * 0.6
}

// A ragged ring of shaken grains, which fades as it spreads.
fn Boil.ring_at(self, point: Vec2, distance: F32) -> F32 {
  spread = 1 - (1 - @ripple).powi(2)
  from_ring = distance - spread * ripple_reach + noise(point * 0.5) * 1.6 - 0.8
  exp(-from_ring * from_ring * 0.9) * (1 - @ripple) * smoothstep(0, 0.1, @ripple)
    * (0.4 + 0.6 * noise(point * 1.7))
}

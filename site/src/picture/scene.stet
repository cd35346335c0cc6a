// What all the shaders share: the moonlight, the plankton's colors, and the state of this frame.
import shading { Camera2d, Rgb, Vec2, Vec3, floor, fract, rgb, saturate, smoothstep, vec2, vec3 }
import ../night/tide { ticks_per_second }
import ../night/world { World }

// `pixel` is the width of one of the picture's pixels, in cells. `plankton` goes from 0 in a calm
// to 1 in a great wave, and `breaker` is how many rows out to sea that wave's crest is.
pub data Scene { pixel: F32, time: F32, plankton: F32, breaker: F32 }

pub fn Scene.new(night: World, camera: Camera2d, pixels_down: Int) -> Scene {
  // An F32 is too coarse for a long night, so the shaders' clock starts again each hour.
  time = F32(night.ticks % (3600 * ticks_per_second)) / ticks_per_second
  progress = night.tide.progress()

  // The crest reaches the shore just as the flood begins, and runs on out of sight.
  (plankton, breaker): (F32, F32) = match night.tide.phase {
    :lapping | :sinking => (0, -190)
    :swelling => (smoothstep(0, 0.8, progress), 56 * (1 - progress))
    :flooding => (1, -190 * progress)
    :backwash => (smoothstep(1, 0.55, progress), -190)
  }

  Scene { pixel: camera.size.y / F32(pixels_down), time, plankton, breaker }
}

// The moon is low, so every groove has a bright side and a long shadow.
pub const to_moon = vec3(-0.9, 0.24, 0.36)
pub const moonlight = rgb(1.15, 0.98, 0.78)
pub const skylight = rgb(0.04, 0.06, 0.16)
pub const shadow = rgb(0.003, 0.006, 0.016)

// A ridge along the shore lies end on to the moon. So whatever is piled up is also lit from the
// surf, which gives it a bright face and a shadow whichever way it runs.
pub const to_surf = vec3(-0.64, 0.57, 0.52)

// The eye adjusts to a great wave's light, and all that's moonlit seems to dim by this much.
pub fn Scene.dimming(self) -> Rgb { shading.white.mix(rgb(0.17, 0.25, 0.4), @plankton) }

// The light on a surface, where `moon` is 0 in shadow and 1 outside it. To an eye that's used to
// the dark, dim light looks blue, so only what faces the moon shows its gold.
pub fn lighting(normal: Vec3, moon: F32) -> Rgb {
  direct = saturate(normal.dot(to_moon)) * moon
  hue = rgb(0.5, 0.68, 1.0).mix(moonlight, smoothstep(0.12, 0.62, direct))
  hue * direct + skylight * (0.4 + 0.6 * normal.z)
}

// How much of the moon a shiny surface mirrors to the viewer, who is straight above it.
pub fn glint(normal: Vec3, sharpness: F32) -> F32 {
  halfway = (to_moon + vec3(0, 0, 1)).normalize_or_zero()
  max(normal.dot(halfway), 0.001).pow(sharpness)
}

pub fn normal_of(slope: Vec2) -> Vec3 { Vec3.of(-slope, 1).normalize_or_zero() }

// Faint plankton are deep blue, and bright ones run through turquoise to white.
pub fn plankton_light(amount: F32) -> Rgb {
  rgb(0.004, 0.16, 1.0) * amount + rgb(0.035 * amount, 0.34, 0.3) * (amount * amount)
}

// A random number from 0 to 1 for the unit square that a point is in.
pub fn random_in(point: Vec2) -> F32 {
  spread = (point.map(floor) * vec2(0.1031, 0.1137)).map(fract)
  stirred = spread + spread.dot(vec2(spread.y, spread.x) + 33.33)
  fract((stirred.x + stirred.y) * stirred.x)
}

// Twinkling specks, `spacing` cells apart. They're never drawn smaller than a pixel.
pub fn Scene.specks(self, point: Vec2, spacing: F32, rate: F32) -> F32 {
  place = point.rotate(vec2(0.86, 0.51)) / spacing
  luck = random_in(place)
  center = vec2(fract(luck * 17), fract(luck * 131)) * 0.5 + 0.25
  radius = min(0.05 + 1.1 * @pixel / spacing, 0.4)
  twinkle = 0.5 + 0.5 * (@time * rate * (0.5 + luck) + luck * 400).sin()
  smoothstep(radius, 0, (place.map(fract) - center).length()) * twinkle * twinkle * luck * luck
}

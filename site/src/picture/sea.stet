// The water: the open sea with the moon in it, the foam and the swash.
import shading { Rgb, Vec2, abs, cos, exp, mix, noise, rgb, saturate, sin, smoothstep, vec2 }
import ../night/bearings { moon_column }
import ./glow
import ./maps { Spot }
import ./scene { Scene, moonlight, plankton_light }

const deep = rgb(0.003, 0.011, 0.04)
const shallows = rgb(0.3, 0.62, 0.8)
const moon_gold = rgb(1.0, 0.74, 0.42)

// Adds the water and its light to the color of the sand.
pub fn over(sand: Rgb, now: Scene, spot: Spot) -> Rgb {
  if spot.wet.afterglow < 0.002 { return sand }
  stranded = sand * (1 - 0.75 * smoothstep(0, 0.45, spot.wet.afterglow))
    + plankton_light(glow.left_behind(now, spot))
  if spot.wet.cover < 0.02 { return stranded }

  // The swash is a sheet with a sharp edge, but a thread of water has to show in a narrow groove.
  inland = smoothstep(-6, -20, spot.offshore)
  cover = smoothstep(mix(0.3, 0.22, inland), 0.62, spot.wet.cover)
  under = (sand * shallows).mix(deep, 1 - exp(-max(spot.offshore + 6, 2) * 0.1))
  lit = plankton_light(glow.in_groove(now, spot))
  stranded.mix(under + lit + surface(now, spot) * (1 - inland * 0.8), cover)
}

// No swash comes farther inland than this, so beyond it the water has no foam or swell.
const swash_limit: F32 = -26

fn surface(now: Scene, spot: Spot) -> Rgb {
  if spot.offshore < swash_limit { return shading.black }
  (slope, froth) = (swell(spot, now.time), foam(now, spot))
  sky = rgb(0.012, 0.03, 0.075) * saturate(0.3 + slope.y * 0.6)
  reflected = sky + moon_in_water(spot, slope) + moonlight * (froth * 0.06)

  // The plankton drift in shoals, and a great wave brings a haze of them to the shore.
  shoal = noise(spot.point * vec2(0.025, 0.07) + now.time * 0.08).powi(2)
  drifting = now.specks(spot.point + slope * 0.3, 2.1, 1.3) * shoal * (2 + now.plankton * 2)
  haze = (0.04 + now.plankton * 0.14) * exp(-abs(spot.offshore + 2) * 0.1)
  reflected
    + plankton_light(froth * (0.6 + now.plankton * 0.6) + drifting + haze + breaker(now, spot))
}

// The slope of the sea's surface: a long swell that rolls in, with a chop on it.
fn swell(spot: Spot, time: F32) -> Vec2 {
  at = vec2(spot.point.x, mix(spot.point.y, spot.offshore, 0.6))
  roll = cos(at.y * 0.42 + time * 1.57 + noise(at * 0.03) * 6)
  chop = noise(at * vec2(0.13, 0.6) + vec2(time * 0.2, time * 0.8)) - 0.5
  crinkle = noise(at * vec2(0.42, 1.7) + vec2(-time * 0.5, time * 1.3 + chop * 2)) - 0.5
  vec2(chop * 1.2 + crinkle, roll * 0.4 + chop * 0.8 - crinkle * 0.9)
}

// The moon's own disc, which the swell breaks up, and the glitter that spreads around it.
fn moon_in_water(spot: Spot, slope: Vec2) -> Rgb {
  offset = spot.point - vec2(moon_column - 44, 203)
  distance = (offset + slope * vec2(5.5, 3)).length()
  halo = exp(-(offset / vec2(30, 20)).length())
  glitter = smoothstep(0.95 - halo * 0.9, 1.15 - halo * 0.9, slope.y) * halo
  brightness = smoothstep(7, 6, distance) * 1.7 + glitter * 1.5 + halo * halo * 0.12
  moon_gold * (brightness * smoothstep(0, 10, spot.offshore))
}

// A line of foam at the water's edge, with lace trailing behind it.
fn foam(now: Scene, spot: Spot) -> F32 {
  // A sheet that's sinking is thin all over, but its edge is where it was.
  edge = smoothstep(0.98, 0.55, spot.wet.cover + spot.wet.sunk)
  near = saturate(
    exp(-abs(spot.offshore + 1) * mix(0.26, 0.09, now.plankton)) * 0.75 + spot.wet.front * 0.4
  )
  (edge + lace(spot.point, now.time) * near * near)
    * smoothstep(swash_limit, swash_limit + 8, spot.offshore)
}

// A net of thin, drifting lines.
fn lace(point: Vec2, time: F32) -> F32 {
  at = (point * vec2(0.16, 0.34) + vec2(0, sin(time * 1.57) * 0.3)).rotate(vec2(0.8, 0.6))
  warp = noise(at.rotate(vec2(1.9, 0.9)) - time * 0.2)
  wide = noise(at + warp * 0.6 + time * 0.1)
  smoothstep(0.09, 0, abs(wide * 0.7 + warp * 0.3 - 0.5))
    + 0.5 * smoothstep(0.1, 0, abs(warp - wide))
}

// The crest of a great wave, with a bright face and a long wake.
fn breaker(now: Scene, spot: Spot) -> F32 {
  wobble = noise(vec2(spot.point.x * 0.03, 3)) * 8 + noise(spot.point * 0.4) * 1.5 - 4
  behind = spot.offshore - now.breaker + wobble
  if behind < 0 or behind > 50 { return 0 }
  wake = exp(-behind * 0.5) * 2 + exp(-behind * 0.13) * (0.3 + 0.7 * lace(spot.point, now.time))
  wake * smoothstep(0, 1.2, behind) * now.plankton * smoothstep(-8, 2, spot.offshore)
}

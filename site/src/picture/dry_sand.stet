// Moonlit sand.
import shading { Rgb, Vec2, Vec3, cos, noise, rgb, saturate, smoothstep, vec2 }
import ./maps { Spot }
import ./scene { Scene, glint, lighting, moonlight, normal_of, to_surf }

const dry = rgb(0.58, 0.56, 0.53)

// What's just under the surface is darker, which is why tracks show even in flat light.
const dug = rgb(0.2, 0.2, 0.24)

// What's left of the sand's color where a finger has turned it damp.
const damp_tint = rgb(0.56, 0.5, 0.48)

pub fn color(now: Scene, spot: Spot) -> Rgb {
  (point, ground) = (spot.point, spot.ground)
  patches = noise(point * 0.022 + 7)

  // The sea soaks sand, where a finger only turns it damp.
  soaked = max(spot.wet.soaked, smoothstep(-13 - patches * 16, 0, spot.offshore) * 0.85)
  is_undisturbed =
    smoothstep(0.45, 0.1, ground.slope.length()) * smoothstep(-0.25, 0, ground.height)

  // Gentle slopes are exaggerated, as they seem to be under a light that's grazing.
  slope = ground.slope * (1 + 1.6 / (1 + 8 * ground.slope.length()))
  normal = normal_of(slope + ripples(point) * (is_undisturbed * (1 - soaked) * (0.3 + patches)))
  tint = dry.mix(dug, smoothstep(0.3, -1.7, ground.height))
    * shading.white.mix(damp_tint, spot.worked.dampness) * (grain(now, point) * (1 - 0.62 * soaked))
  moon = ground.moon * moon_through_clouds(point, now.time)
  shine = now.specks(point, 2.3, 0.8).powi(2) * 0.8 + glint(normal, 14) * soaked * 0.12
  moonlit = (tint * lighting(normal, moon) + moonlight * (shine * moon)) * now.dimming()
  (moonlit + tint * on_ridge(now, normal) * spot.worked.ridge) * (1 - 0.6 * spot.worked.lee)
}

// The light that only a ridge is high enough to catch. It keeps its gold while a wave dims the
// rest.
fn on_ridge(now: Scene, normal: Vec3) -> Rgb {
  facing = saturate(normal.dot(to_surf))
  moonlight * ((0.1 + facing * facing * 0.85) * (1 + 0.5 * now.plankton))
}

// The light is strongest up the middle of the beach, and thin clouds drift across it.
fn moon_through_clouds(point: Vec2, time: F32) -> F32 {
  pool = smoothstep(1.25, 0.1, ((point - vec2(205, 125)) / vec2(250, 160)).length())
  cloud = noise(point * vec2(0.009, 0.016) + vec2(time * 0.025, 0))
  (0.14 + 0.86 * pool) * (0.72 + 0.4 * cloud)
}

// The slope of the ripples that the wind has left.
fn ripples(point: Vec2) -> Vec2 {
  wind = vec2(-0.5, 0.86)
  phase = point.dot(wind) * 1.7 + noise(point * 0.05) * 16 + noise(point * 0.19) * 3.5
  wind * ((cos(phase) + 0.35 * cos(phase * 2)) * 0.1)
}

// Finer grains come into view as the camera nears.
pub fn grain(now: Scene, point: Vec2) -> F32 {
  askew = point.rotate(vec2(0.8, 0.6))
  coarse = (noise(askew * 2.7) - 0.5) * 0.16
  fine = (noise(askew * 13) - 0.5) * 0.45 * smoothstep(0.16, 0.04, now.pixel)
  1 + coarse + fine
}

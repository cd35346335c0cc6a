// Moonlit sand.
import shading { Rgb, Vec2, cos, noise, rgb, smoothstep, vec2 }
import ./maps { Relief }
import ./scene { Scene, lighting, moonlight, normal_of }

const dry = rgb(0.5, 0.47, 0.43)

// What's just under the surface is darker, which is why tracks show even in flat light.
const dug = rgb(0.24, 0.23, 0.25)

pub fn color(now: Scene, point: Vec2, ground: Relief, damp: F32) -> Rgb {
  is_undisturbed =
    smoothstep(0.3, 0.05, ground.slope.length()) * smoothstep(-0.25, 0, ground.height)
  normal = normal_of(ground.slope + ripples(point) * (is_undisturbed * (1 - damp)))
  tint = dry.mix(dug, smoothstep(0.1, -0.9, ground.height)) * (grain(now, point) * (1 - 0.5 * damp))
  moon = ground.moon * moon_through_clouds(point, now.time)
  glitter = now.specks(point, 2.3, 0.8).powi(2) * 0.5 * moon
  sheen = scene.glint(normal, 14) * damp * 0.2 * moon
  tint * lighting(normal, moon) + moonlight * (glitter + sheen)
}

// The light is strongest up the middle of the beach, and thin clouds drift across it.
fn moon_through_clouds(point: Vec2, time: F32) -> F32 {
  pool = smoothstep(1.25, 0.1, ((point - vec2(205, 140)) / vec2(250, 165)).length())
  cloud = noise(point * vec2(0.009, 0.016) + vec2(time * 0.025, 0))
  (0.1 + 0.9 * pool) * (0.72 + 0.4 * cloud)
}

// The slope of the ripples that the wind has left, in patches.
fn ripples(point: Vec2) -> Vec2 {
  wind = vec2(0.5, 0.86)
  phase = point.dot(wind) * 1.9 + noise(point * 0.06) * 13 + noise(point * 0.21) * 3
  wind * (
    (cos(phase) + 0.3 * cos(phase * 2)) * 0.085 * smoothstep(0.15, 0.8, noise(point * 0.022 + 7))
  )
}

// Finer grains come into view as the camera nears.
fn grain(now: Scene, point: Vec2) -> F32 {
  askew = point.rotate(vec2(0.8, 0.6))
  coarse = (noise(askew * 2.7) - 0.5) * 0.13
  fine = (noise(askew * 15) - 0.5) * 0.32 * smoothstep(0.14, 0.04, now.pixel)
  1 + coarse + fine
}

// Bleached driftwood.
import gpu
import graphics { RenderPass }
import shading { Quad, Rgba, Vec2, mix, noise, rgb, saturate, smoothstep, sqrt, vec2 }
import ../night/landscape { Limb }
import ./maps { Maps }
import ./scene { Scene, lighting, normal_of, plankton_light, shadow, to_moon }

const bleached = rgb(0.42, 0.32, 0.24)
const cracked = rgb(0.09, 0.055, 0.04)

pub fn draw(limbs: gpu.Buffer<Limb>, edit pass: RenderPass, now: Scene, charts: Maps) {
  pass.draw_quads(
    limbs,
    :alpha,
    limb => Quad.stroke(limb.from, limb.to, limb.from_radius * 3.2 + 1),
    (pixel, limb) => shadow_at(limb, pixel.position_2d()),
  )
  pass.draw_quads(
    limbs,
    :alpha,
    limb => Quad.stroke(limb.from, limb.to, limb.from_radius + 1),
    (pixel, limb) => color_at(limb, now, pixel.position_2d(), charts),
  )
}

fn shadow_at(limb: Limb, point: Vec2) -> Rgba {
  reach = to_moon.xy() * limb.from_radius
  distance = min(limb.distance(point + reach * 0.4), limb.distance(point + reach * 1.8) + 0.3)
  shadow.with_alpha(smoothstep(1, -0.6, distance) * 0.7)
}

fn color_at(limb: Limb, now: Scene, point: Vec2, charts: Maps) -> Rgba {
  along = limb.along(point)
  (spine, radius) = (limb.from.mix(limb.to, along), mix(limb.from_radius, limb.to_radius, along))
  lengthwise = (limb.to - limb.from).normalize_or_zero()
  across = (point - spine).dot(lengthwise.perpendicular()) / radius
  grain = grain_at(point, across, smoothstep(0.1, 0.03, now.pixel / radius))

  // The thick end of a limb is splintered, which also hides its joint with the limb before.
  behind = saturate((limb.from - point).dot(lengthwise) / limb.from_radius)
  outline = limb.distance(point) + (0.5 - grain) * (0.5 + behind * radius * 2.5)
  bulge = across / sqrt(max(1 - across * across, 0.08)) + (grain - 0.5) * 1.5
  normal = normal_of(lengthwise.perpendicular() * -bulge)
  beside = charts.wetness_at(spine + lengthwise.perpendicular() * (across * (radius + 3)))
  light = lighting(normal, 1) * now.dimming() * 1.1
    + plankton_light(beside.afterglow * across * across * 0.7)
  tint =
    cracked.mix(bleached, smoothstep(0.28, 0.62, grain)) * (0.75 + 0.5 * noise(point * vec2(3, 9)))
  (tint * light).with_alpha(smoothstep(now.pixel, -now.pixel, outline))
}

// Long fibers that run the length of the wood. The finest show only with `detail`.
fn grain_at(point: Vec2, across: F32, detail: F32) -> F32 {
  twist = across + noise(point * 0.22) * 0.5
  noise(vec2(twist * 4, point.x * 0.06)) * 0.6
    + mix(0.5, noise(vec2(twist * 17, point.x * 0.2)), detail) * 0.4
}

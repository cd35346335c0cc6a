// A faint ring that picks out the hatchling that's being followed.
import gpu
import graphics { RenderPass }
import shading { Quad, Vec2, abs, rgb, smoothstep }
import ./scene { Scene }

const radius: F32 = 1.6
const gold = rgb(1.0, 0.62, 0.2)

pub fn draw(center: Vec2, edit pass: RenderPass, now: Scene) {
  pass.draw_quads(
    gpu.Buffer.of([center]),
    :alpha,
    at => Quad.square(at, radius + 1),
    (pixel, at) => {
      from_ring = abs((pixel.position_2d() - at).length() - radius)
      gold.with_alpha(smoothstep(now.pixel * 2, 0, from_ring) * 0.6)
    },
  )
}

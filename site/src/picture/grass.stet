// Tufts of marram grass on the dunes, which sway and throw long shadows.
import gpu
import graphics { RenderPass }
import random
import shading {
  Quad, Rgba, Vec2, abs, direction, mix, noise, rgb, saturate, sin, smoothstep, vec2,
}
import ../night/landscape { Landscape, between }
import ../rules/grid
import ./scene { Scene, shadow, to_moon }

const root_green = rgb(0.004, 0.014, 0.02)
const tip_silver = rgb(0.2, 0.29, 0.25)

// A blade runs from `root` along `span`, and bows to one side by `curl` times its length.
pub data Blade { root: Vec2, span: Vec2, curl: F32, shine: F32 }

// The grass comes farther down at the sides, where there are no nests.
pub fn plant(scenery: Landscape) -> List<Blade> {
  var rng = random.new((scenery.shore.bend * 1000).to_int_clamped()), blades = List<Blade>()
  for _ in 0..210 {
    x = between(edit rng, 0, grid.size.x)
    lowest =
      8 + 20 * noise(vec2(x * 0.04, scenery.shore.bend)) + 38 * (2 * x / grid.size.x - 1).powi(4)
    depth = between(edit rng, 0, 1).powi(2)
    size = between(edit rng, 6, 15) * (1 - depth * 0.5)
    for _ in 0..rng.between(9, 20) {
      way = direction(between(edit rng, 0, 6.283))
      span = (way + vec2(0.25, -0.35)) * (size * between(edit rng, 0.4, 1))
      root = vec2(x, depth * lowest - 1) + way * 0.4
      blades.push(Blade {
        root,
        span,
        curl: between(edit rng, -0.5, 0.5),
        shine: between(edit rng, 0, 1).powi(2),
      })
    }
  }

  blades
}

pub fn draw(blades: gpu.Buffer<Blade>, edit pass: RenderPass, now: Scene) {
  pass.draw_quads(
    blades,
    :alpha,
    blade => blade.quad(now, to_moon.xy() * -blade.span.length()),
    (pixel, blade) => shadow.with_alpha(blade.cover(pixel.uv, now.pixel + pixel.uv.x * 0.4) * 0.4),
  )
  pass.draw_quads(
    blades,
    :alpha,
    blade => blade.quad(now, vec2(0, 0)),
    (pixel, blade) => blade.color_at(now, pixel.uv),
  )
}

// `lean` moves the tip, which is how a shadow is laid out.
fn Blade.quad(self, now: Scene, lean: Vec2) -> Quad {
  gust = sin(now.time * 1.1 - @root.x * 0.035) + 0.4 * sin(now.time * 2.7 + @curl * 20)
  half = (@span + lean + vec2(0.07, -0.03) * (gust * @span.length())) / 2
  Quad {
    center: @root + half,
    across: half,
    down: half.perpendicular().normalize_or_zero() * @half_width(),
  }
}

fn Blade.half_width(self) -> F32 { abs(@curl) * @span.length() / 4 + 0.7 }

fn Blade.cover(self, uv: Vec2, softness: F32) -> F32 {
  bow = @curl * @span.length() * uv.x * (1 - uv.x)
  thickness = 0.24 * (1 - uv.x * uv.x)
  from_middle = abs((uv.y * 2 - 1) * @half_width() - bow)
  smoothstep(softness, -softness, from_middle - thickness) * saturate(thickness * 2 / softness)
}

fn Blade.color_at(self, now: Scene, uv: Vec2) -> Rgba {
  color = root_green.mix(tip_silver, uv.x * mix(0.04, 1, @shine))
  (color * now.dimming()).with_alpha(@cover(uv, now.pixel * 0.7))
}

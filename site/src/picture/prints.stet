// Flipper prints. They're too fine for the world's cells, so they're kept in a texture of their own
// and only change how the sand looks.
import gpu
import graphics { Sampler, Texture }
import shading { Camera2d, Quad, Rgba, Vec2, abs, gray, sign, sin, smoothstep, transparent, vec2 }
import ../rules/grid { columns, rows }
import ./maps { Maps }
import ./scene { Scene, to_moon }
import ./turtle { Turtle }

const texels_per_cell = 7

// One band of the texture fades on each frame, which spreads the work out.
const bands = 49
const band_height = rows * texels_per_cell / bands

// The texture has the depth of the prints, from 0 to 1.
pub type Prints { depths: Texture }

pub fn Prints.new() -> Prints {
  depths = graphics.create_texture_by_drawing(
    columns * texels_per_cell,
    rows * texels_per_cell,
    transparent,
    (edit _) => {},
    format: :r8,
    sampler: Sampler { repeats: false, srgb: false, mipmaps: false },
  )

  Prints { depths }
}

// Presses new prints over the old, which fade, or are washed away.
pub fn Prints.press(self, crawling: gpu.Buffer<Turtle>, charts: Maps, tick: Size) {
  @depths.redraw(none, (edit pass) => {
    pass.camera = Camera2d { top_left: Vec2.zero(), size: grid.size }
    pass.draw_quads(crawling, :alpha, under, (pixel, one) => tread(one, pixel.uv * 2 - 1))
    pass.set_scissor(0, tick % bands * band_height, columns * texels_per_cell, band_height)
    pass.fill_with_alpha(
      :multiply,
      pixel => gray(0.96 * (1 - charts.wetness_at(pixel.position_2d()).cover)).opaque(),
    )
  })
}

fn under(one: Turtle) -> Quad {
  Quad { center: one.at, across: one.facing * 0.6, down: one.facing.perpendicular() * 0.8 }
}

// A smooth line where the belly drags, between two staggered rows of slanting dents.
fn tread(one: Turtle, own: Vec2) -> Rgba {
  dent = 0.5 + 0.5 * sin(one.beat * 4 + own.x * 4.4 + abs(own.y) * 3 + sign(own.y) * 1.57)
  depth = dent * smoothstep(0.1, 0.45, abs(own.y))
  gray(depth)
    .with_alpha(smoothstep(1, 0.7, abs(own.y)) * smoothstep(1, 0.7, abs(own.x)) * one.opacity)
}

// What to multiply the sand's color by. From afar the prints would only shimmer, so they fade out.
pub fn Prints.shade_at(self, now: Scene, point: Vec2) -> F32 {
  here = @depths.sample(point / grid.size).r
  moonward = @depths.sample((point + (to_moon.xy() + vec2(0, 0.6)) * 0.13) / grid.size).r
  1 + ((moonward - here) * 0.7 - here * 0.25) * smoothstep(0.24, 0.09, now.pixel)
}

// The last passes, which let bright light bloom and bring the picture into the screen's range.
import graphics { Frame, Texture }
import shading { Rgb, Vec2, black, direction, exp, smoothstep, sqrt, transparent, vec2 }
import ./scene { random_in }

pub fn develop(take frame: Frame, exposed: Texture) {
  aspect = F32(frame.width) / F32(frame.height)
  bright = frame.render_to_texture(480, 270, transparent, (edit pass) => {
    pass.fill(pixel => highlights(blurred(exposed, pixel.uv, 0.004, aspect)))
  })

  near = blur(edit frame, bright, 240, 0.016, aspect)
  far = blur(edit frame, blur(edit frame, near, 96, 0.04, aspect), 64, 0.09, aspect)
  frame.render_to_screen(black, (edit pass) => pass.fill(pixel => {
    bloom = near.sample(pixel.uv).rgb() * 0.2 + far.sample(pixel.uv).rgb() * 0.16
    vignette = 1.1 - (pixel.uv - vec2(0.52, 0.58)).length_squared() * 1.15
    light = (exposed.sample(pixel.uv).rgb() + bloom) * vignette

    // A little grain hides the bands that a dark gradient would have.
    light.map(response) * (0.985 + 0.03 * random_in(vec2(pixel.x, pixel.y)))
  }))
}

fn highlights(color: Rgb) -> Rgb { color * smoothstep(0.25, 0.8, max(color.r, color.b)) }

// Deepens the shadows, and lets a bright color fade gently toward white.
fn response(light: F32) -> F32 { max(1 - exp(-light * 1.6), 0.00001).pow(1.2) }

type BlurWidth = Int where 64 <= it <= 240

fn blur(edit frame: Frame, source: Texture, width: BlurWidth, radius: F32, aspect: F32) -> Texture {
  frame.render_to_texture(width, width * 2 / 3, transparent, (edit pass) => {
    pass.fill(pixel => blurred(source, pixel.uv, radius, aspect))
  })
}

// The average over a disc, whose radius is a fraction of the picture's height.
fn blurred(source: Texture, uv: Vec2, radius: F32, aspect: F32) -> Rgb {
  golden_angle: F32 = 2.4
  var sum = black
  for k in 0..16 {
    offset = direction(F32(k) * golden_angle) * (sqrt((F32(k) + 0.5) / 16) * radius)
    sum += source.sample(uv + offset / vec2(aspect, 1)).rgb()
  }

  sum / 16
}

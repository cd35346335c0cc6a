// Draws the world, from the sand up.
import browser
import graphics { Frame, RenderPass }
import shading { Camera2d, Rgb, Vec2, noise, smoothstep, transparent }
import ../night/landscape { Shore }
import ../night/tide { Tide, ticks_per_second }
import ../night/world { World }
import ./dry_sand
import ./film
import ./herd { Herd }
import ./maps { Maps }
import ./scene { Scene }
import ./sea { Spot }

pub fn draw(night: World, camera: Camera2d, canvas: HTMLCanvasElement) {
  var frame = Frame.new(canvas)
  now = Scene {
    camera,
    pixel: camera.size.y / F32(frame.height),
    // An F32 is too coarse for a long night, so the shaders' clock starts again each hour.
    time: F32(night.ticks % (3600 * ticks_per_second)) / ticks_per_second,
    plankton: plankton(night.sea),
    breaker: breaker(night.sea),
  }

  charts = Maps(night, edit frame)
  (shore, turtles) = (night.scenery.shore, Herd(night.turtles))
  exposed = frame.render_to_texture(frame.width, frame.height, transparent, (edit pass) => {
    pass.camera = camera
    pass.fill(pixel => beach_color(now, charts, shore, pixel.position_2d()))
    turtles.draw(edit pass, now)
  })

  film.develop(frame, exposed)
}

fn beach_color(now: Scene, charts: Maps, shore: Shore, point: Vec2) -> Rgb {
  // Water is looked up a little to one side, so that its edge is ragged and doesn't follow cells.
  ragged = point + (noise(point * 0.7) - 0.5) * 0.7
  (ground, wet) = (charts.relief_at(point), charts.wetness_at(ragged))
  sand = dry_sand.color(now, point, ground, wet.damp) * now.dimming()
  sea.over(sand, now, Spot { point, offshore: point.y - shore.row_at(point.x), ground, wet })
}

fn plankton(tide: Tide) -> F32 {
  match tide.phase {
    :lapping | :sinking => 0
    :swelling => smoothstep(0, 0.8, tide.progress())
    :flooding => 1
    :backwash => smoothstep(1, 0.3, tide.progress())
  }
}

// The crest reaches the shore just as the flood begins, and runs on out of sight.
fn breaker(tide: Tide) -> F32 {
  match tide.phase {
    :swelling => 56 * (1 - tide.progress())
    :flooding => -190 * tide.progress()
    else => -190
  }
}

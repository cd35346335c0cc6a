// Draws the world, from the sand up.
import browser
import gpu
import graphics { Frame }
import shading { Camera2d, Rgb, Vec2, noise, transparent }
import ../night/landscape { Landscape, Limb, Shore }
import ../night/world { World }
import ./driftwood
import ./dry_sand
import ./film
import ./grass { Blade }
import ./halo
import ./herd { Herd }
import ./maps { Maps, Spot }
import ./prints { Prints }
import ./scene { Scene }
import ./sea

// What stays on the GPU from frame to frame. If the GPU is lost, make another.
pub type Painter {
  limbs: gpu.Buffer<Limb>,
  blades: gpu.Buffer<Blade>,
  untouched: gpu.Buffer<u16>,
  tracks: Prints,
}

pub fn Painter.new(scenery: Landscape) -> Painter {
  Painter {
    limbs: gpu.Buffer.of(scenery.limbs),
    blades: gpu.Buffer.of(grass.plant(scenery)),
    untouched: gpu.Buffer.of(scenery.heights().map(height => u16(height))),
    tracks: Prints(),
  }
}

pub fn Painter.draw(
  self,
  night: World,
  camera: Camera2d,
  followed: Vec2?,
  canvas: HTMLCanvasElement,
) {
  var frame = Frame.new(canvas)
  now = Scene(night, camera, frame.height)
  (charts, turtles, shore) =
    (Maps(night, @untouched, edit frame), Herd(night.turtles), night.scenery.shore)
  @tracks.press(turtles.crawling, charts, night.ticks)
  exposed = frame.render_to_texture(frame.width, frame.height, transparent, (edit pass) => {
    pass.camera = camera
    pass.fill(pixel => beach_color(now, charts, @tracks, shore, pixel.position_2d()))
    turtles.draw(edit pass, now)
    driftwood.draw(@limbs, edit pass, now, charts)
    grass.draw(@blades, edit pass, now)
    if followed is some(at) { halo.draw(at, edit pass, now) }
  })

  film.develop(frame, exposed)
}

fn beach_color(now: Scene, charts: Maps, tracks: Prints, shore: Shore, point: Vec2) -> Rgb {
  // Water is looked up a little to one side, so that its edge is ragged and doesn't follow cells.
  ragged = point + (noise(point * 0.7) - 0.5) * 0.7
  (ground, wet) = (charts.relief_at(point), charts.wetness_at(ragged))
  worked = charts.handiwork_at(ragged)
  spot = Spot { point, offshore: point.y - shore.row_at(point.x), ground, wet, worked }
  sea.over(dry_sand.color(now, spot) * tracks.shade_at(now, point), now, spot)
}

// Draws all of the hatchlings, and the nests that they come from.
import gpu
import graphics { RenderPass }
import math { tau }
import shading { Quad, Rgba, Vec2, noise, saturate, smoothstep }
import ../night/colony { Colony }
import ../night/hatchling { Hatchling }
import ../night/swimmer { Swimmer }
import ../rules/grid
import ./boil { Boil }
import ./scene { Scene, plankton_light }
import ./turtle { Turtle }

pub type Herd {
  pub readonly crawling: gpu.Buffer<Turtle>,
  afloat: gpu.Buffer<Turtle>,
  boils: gpu.Buffer<Boil>,
}

pub fn Herd.new(turtles: Colony) -> Herd {
  var crawling = List<Turtle>(), afloat = turtles.swimmers.map(swimming)
  for crawler in turtles.crawlers {
    if crawler.gait != :crawling {
      afloat.push(on_the_beach(crawler))
    } else {
      crawling.push(on_the_beach(crawler))
    }
  }

  boils = gpu.Buffer.of(turtles.nests.map(nest => Boil(nest)))
  Herd { crawling: gpu.Buffer.of(crawling), afloat: gpu.Buffer.of(afloat), boils }
}

pub fn Herd.draw(self, edit pass: RenderPass, now: Scene) {
  pass.draw_quads(
    @boils,
    :alpha,
    one => one.quad(),
    (pixel, one) => one.color_at(now, pixel.position_2d()),
  )
  pass.draw_quads(
    @crawling,
    :alpha,
    one => one.shadow_quad(),
    (pixel, one) => one.shadow_at(now, pixel.position_2d()),
  )
  pass.draw_quads(
    @afloat,
    :add,
    wake_quad,
    (pixel, one) => wake_at(one, pixel.uv, pixel.position_2d()),
  )
  draw_bodies(@afloat, edit pass, now)
  draw_bodies(@crawling, edit pass, now)
}

fn draw_bodies(bodies: gpu.Buffer<Turtle>, edit pass: RenderPass, now: Scene) {
  pass.draw_quads(
    bodies,
    :alpha,
    one => one.quad(),
    (pixel, one) => one.color_at(now, pixel.position_2d()),
  )
}

fn on_the_beach(crawler: Hatchling) -> Turtle {
  claim grid.holds(crawler.journey.cell, result.at, margin: 1.01)

  Turtle {
    at: crawler.position(),
    facing: crawler.facing(),
    beat: crawler.flipper_beats() * tau + crawler.nature * 50,
    nature: crawler.nature,
    afloat: if crawler.gait != :crawling { 1 } else { 0 },
    opacity: saturate(crawler.flipper_beats() * 1.5),
  }
}

fn swimming(one: Swimmer) -> Turtle {
  Turtle {
    at: one.position(),
    facing: one.facing(),
    beat: one.depth() * 40 + one.nature * 50,
    nature: one.nature,
    afloat: 1,
    opacity: smoothstep(1, 0.3, one.depth()),
  }
}

// ## The plankton that a swimmer stirs up

fn wake_quad(one: Turtle) -> Quad {
  Quad {
    center: one.at - one.facing * 1.8,
    across: one.facing * 3.6,
    down: one.facing.perpendicular() * 1.5,
  }
}

fn wake_at(one: Turtle, uv: Vec2, point: Vec2) -> Rgba {
  width = 0.08 + 0.5 * uv.x
  shape = smoothstep(width, 0, (uv.y - 0.5).abs()) * uv.x * smoothstep(1, 0.75, uv.x)
  plankton_light(0.8).with_alpha(shape * one.opacity * (0.15 + 0.6 * noise(point * 2.5)))
}

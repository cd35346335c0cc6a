// Draws all of the hatchlings, and the nests that they come from.
import gpu
import graphics { RenderPass }
import math { tau }
import shading { Quad, Rgb, Rgba, Vec2, gray, noise, saturate, sin, smoothstep }
import ../night/colony { Colony }
import ../night/hatchling { Hatchling }
import ../night/nests { Nest }
import ../night/swimmer { Swimmer }
import ../rules/grid
import ./scene { Scene, plankton_light, to_moon }
import ./turtle { Turtle }

pub type Herd {
  pub readonly crawling: gpu.Buffer<Turtle>,
  afloat: gpu.Buffer<Turtle>,
  boils: gpu.Buffer<Boil>,
}

pub fn Herd.new(turtles: Colony) -> Herd {
  var crawling = List<Turtle>(), afloat = turtles.swimmers.map(swimming)
  for crawler in turtles.crawlers {
    if crawler.gait != :crawling {
      afloat.push(on_the_beach(crawler))
    } else {
      crawling.push(on_the_beach(crawler))
    }
  }

  boils = gpu.Buffer.of(turtles.nests.map(boil_of))
  Herd { crawling: gpu.Buffer.of(crawling), afloat: gpu.Buffer.of(afloat), boils }
}

pub fn Herd.draw(self, edit pass: RenderPass, now: Scene) {
  pass.draw_quads(
    @boils,
    :multiply,
    boil => Quad.square(boil.center, boil.radius),
    (pixel, boil) => boil.shade_at(now, pixel.position_2d()).opaque(),
  )
  pass.draw_quads(
    @crawling,
    :alpha,
    one => one.shadow_quad(),
    (pixel, one) => one.shadow_at(now, pixel.position_2d()),
  )
  pass.draw_quads(
    @afloat,
    :add,
    wake_quad,
    (pixel, one) => wake_at(one, pixel.uv, pixel.position_2d()),
  )
  draw_bodies(@afloat, edit pass, now)
  draw_bodies(@crawling, edit pass, now)
}

fn draw_bodies(bodies: gpu.Buffer<Turtle>, edit pass: RenderPass, now: Scene) {
  pass.draw_quads(
    bodies,
    :alpha,
    one => one.quad(),
    (pixel, one) => one.color_at(now, pixel.position_2d()),
  )
}

fn on_the_beach(crawler: Hatchling) -> Turtle {
  claim grid.holds(crawler.journey.cell, result.at, margin: 1.01)

  Turtle {
    at: crawler.position(),
    facing: crawler.facing(),
    stroke: crawler.strokes() * tau + crawler.nature * 50,
    nature: crawler.nature,
    afloat: if crawler.gait != :crawling { 1 } else { 0 },
    opacity: saturate(crawler.strokes() * 1.5),
  }
}

fn swimming(one: Swimmer) -> Turtle {
  Turtle {
    at: one.position(),
    facing: one.facing(),
    stroke: one.depth() * 40 + one.nature * 50,
    nature: one.nature,
    afloat: 1,
    opacity: smoothstep(1, 0.3, one.depth()),
  }
}

// ## The plankton that a swimmer stirs up

fn wake_quad(one: Turtle) -> Quad {
  Quad {
    center: one.at - one.facing * 1.8,
    across: one.facing * 3.6,
    down: one.facing.perpendicular() * 1.5,
  }
}

fn wake_at(one: Turtle, uv: Vec2, point: Vec2) -> Rgba {
  width = 0.08 + 0.5 * uv.x
  shape = smoothstep(width, 0, (uv.y - 0.5).abs()) * uv.x * smoothstep(1, 0.75, uv.x)
  plankton_light(0.8).with_alpha(shape * one.opacity * (0.15 + 0.6 * noise(point * 2.5)))
}

// ## Boiling sand

data Boil { center: Vec2, radius: F32, vigor: F32 }

// A nest starts to stir a couple of seconds before it opens, and calms as it empties.
fn boil_of(nest: Nest) -> Boil {
  vigor =
    smoothstep(-200, -60, F32(nest.age)) * smoothstep(0, 10 + nest.radius * 20, F32(nest.eggs))
  Boil { center: nest.center, radius: 2 + nest.radius * 2.4, vigor }
}

// Blisters rise and sink, bright toward the moon and dark away from it, in sand that's turned over.
fn Boil.shade_at(self, now: Scene, point: Vec2) -> Rgb {
  strength = @vigor * smoothstep(@radius, @radius * 0.3, (point - @center).length())
  tilt = @blisters(point, now.time) - @blisters(point + to_moon.xy() * 0.4, now.time)
  mound = (point - @center).dot(to_moon.xy()) / @radius
  gray(max(1 + strength * (tilt * 2.2 + mound * 1.3 - 0.2), 0.15))
}

fn Boil.blisters(self, point: Vec2, time: F32) -> F32 {
  noise(point * 0.8)
    * sin(noise(point * 0.45 + 9) * 9 + time * 6 - (point - @center).length() * 0.5)
}

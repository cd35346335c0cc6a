// Lays out a beach from a seed: its shore, its dunes and hollows, and its driftwood.
import random { Rng }
import shading { Vec2, direction, noise, saturate, sin, smoothstep, vec2 }
import ../rules/coast { Ground }
import ../rules/grid { cell_count }
import ../rules/sand { Height }

// The row that the shore wanders about, in the middle of the beach.
pub const cove_row: F32 = 175

// The line where the calm sea meets the sand. It's a cove, and `bend` says how that wanders.
pub data Shore { bend: F32 }

pub fn Shore.row_at(self, x: F32) -> F32 {
  from_middle = (x - grid.size.x / 2) / grid.size.x
  cove_row
    + 44 * from_middle * from_middle
    + 3.5 * sin(x * 0.021 + @bend)
    + 1.3 * sin(x * 0.067 + @bend * 3)
}

// A straight piece of driftwood, which tapers from one end to the other.
pub data Limb { from: Vec2, to: Vec2, from_radius: F32, to_radius: F32 }

// How far along the limb a point is, from 0 to 1.
pub fn Limb.along(self, point: Vec2) -> F32 {
  saturate((point - @from).dot(@to - @from) / (@to - @from).length_squared())
}

// How far a point is from the limb's surface, which is negative inside it.
pub fn Limb.distance(self, point: Vec2) -> F32 {
  along = @along(point)
  (point - @from.mix(@to, along)).length() - (@from_radius + (@to_radius - @from_radius) * along)
}

data Hollow { center: Vec2, radius: F32 }

pub type Landscape {
  pub readonly shore: Shore,
  pub readonly limbs: List<Limb>,
  hollows: List<Hollow>,
}

pub fn Landscape.new(edit rng: Rng) -> Landscape {
  var limbs = List<Limb>(), hollows = List<Hollow>()
  for place in [vec2(88, 132), vec2(168, 92), vec2(268, 118), vec2(372, 140)] {
    add_log(
      edit limbs,
      place + vec2(between(edit rng, -16, 16), between(edit rng, -10, 10)),
      edit rng,
    )
  }

  for k in 0..5 {
    center = vec2(70 + F32(k) * 77 + between(edit rng, -20, 20), between(edit rng, 58, 122))
    hollows.push(Hollow { center, radius: between(edit rng, 4.5, 7) })
  }

  Landscape { shore: Shore { bend: between(edit rng, 0, 60) }, limbs, hollows }
}

pub fn between(edit rng: Rng, low: F32, high: F32) -> F32 { low + F32(rng.float()) * (high - low) }

// A log is a crooked trunk of five limbs that lies across the slope, with a fork at some joints.
fn add_log(edit limbs: List<Limb>, middle: Vec2, edit rng: Rng) {
  length = between(edit rng, 6, 9.5)
  var angle = between(edit rng, -0.5, 0.5) + (if rng.chance(0.5) { 3.14 } else { 0 })
  var from = middle - direction(angle) * length * 2.5, radius = length * 0.36
  for joint in 0..5 {
    to = from + direction(angle) * length
    if joint % 2 == 1 {
      fork = angle + between(edit rng, 0.5, 0.8) * F32(joint - 2)
      limbs.push(Limb {
        from,
        to: from + direction(fork) * length * 1.3,
        from_radius: radius * 0.6,
        to_radius: 0.6,
      })
    }

    limbs.push(Limb { from, to, from_radius: radius, to_radius: radius * 0.84 })
    (from, radius) = (to, radius * 0.84)
    angle += between(edit rng, -0.25, 0.25)
  }
}

// The wood is given a margin, so that a hatchling's flippers don't overlap it.
pub fn Landscape.ground(self) -> List<Ground> {
  List<Ground>.filled_by(cell_count, cell => {
    point = grid.center(cell)
    if point.y > @shore.row_at(point.x) {
      :sea
    } else if @limbs.any(
      limb => (point.x - limb.from.x).abs() < 16 and limb.distance(point) < 0.6
    ) {
      :driftwood
    } else {
      :beach
    }
  })
}

// The sea floor falls away, and so gives up the sand that the dunes are made of.
pub fn Landscape.heights(self) -> List<Height> {
  List<Height>.filled_by(cell_count, cell => {
    point = grid.center(cell)
    drift = point + @shore.bend * 40
    swells = noise(drift * 0.05) * 0.12 + noise(drift * 0.13) * 0.05
    dunes =
      smoothstep(22 + 16 * noise(drift * 0.02), -4, point.y) * (1.5 + 5.5 * noise(drift * 0.045))
    sea_floor = smoothstep(2, 40, point.y - @shore.row_at(point.x)) * 4
    relief = swells + dunes - sea_floor - @hollows.sum(hollow => hollow.depth_at(point))
    (sand.level + relief * sand.grains_per_cell).to_int_clamped(0, sand.max_height)
  })
}

fn Hollow.depth_at(self, point: Vec2) -> F32 {
  offset = (point - @center) / vec2(@radius * 1.3, @radius)
  smoothstep(2.3, 0.1, offset.length() + 0.6 * noise(point * 0.1) - 0.3).powi(2) * 1.8
}

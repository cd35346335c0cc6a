// Sends the world's cells to the GPU, and turns them into smooth maps for the shaders to read.
import gpu
import graphics { Fragment, Frame, Texture }
import shading { Rgba, Vec2, exp, floor, rgb, rgba, saturate, smoothstep, transparent, vec2 }
import ../night/world { World }
import ../rules/damp { Dampness }
import ../rules/grid { cell_count, columns, rows }
import ../rules/light { full_glow }
import ../rules/sand
import ../rules/sheen { full_cover }
import ./scene { to_moon, to_surf }

pub type Maps { relief: Texture, water: Texture, sunk: Texture, handiwork: Texture }

// The sand at a point. `height` is in cells above an untouched beach, and `moon` is 0 in a shadow.
pub data Relief { height: F32, slope: Vec2, moon: F32 }

// The water at a point, each part from 0 to 1. `front` marks where it has only just arrived,
// `soaked` where it has only just left, and `afterglow` where it has been at all. `sunk` is the
// cover that it has lost since a dam cut it off.
pub data Wetness { cover: F32, front: F32, soaked: F32, afterglow: F32, sunk: F32 }

// What a finger has left at a point, each part from 0 to 1. `ridge` is how far the sand stands up,
// and `lee` how deep it is in a ridge's shadow.
pub data Handiwork { dampness: F32, ridge: F32, lee: F32 }

// A point of the picture, and what's there. `offshore` is its distance beyond the calm sea's edge.
pub data Spot { point: Vec2, offshore: F32, ground: Relief, wet: Wetness, worked: Handiwork }

// `untouched` has each cell's height on a new beach.
pub fn Maps.new(night: World, untouched: gpu.Buffer<u16>, edit frame: Frame) -> Maps {
  cells = gpu.Buffer.of(pack(night))
  heights = frame.render_to_texture(columns, rows, transparent, (edit pass) => {
    pass.fill(pixel => shading.gray(height_of(cells.items()[cell_of(pixel)])))
  })

  (covers, ages) = (gpu.Buffer.of(night.sheen.covers), gpu.Buffer.of(night.sheen.ages))
  water = frame.render_to_texture(columns, rows, transparent, (edit pass) => {
    pass.fill_with_alpha(:replace, pixel => {
      cell = cell_of(pixel)
      wetness_of(cells.items()[cell], covers.items()[cell], ages.items()[cell])
    })
  })

  sunk = frame.render_to_texture(columns, rows, transparent, (edit pass) => {
    pass.fill(pixel => {
      cell = cell_of(pixel)
      shading.gray(sunk_of(cells.items()[cell], covers.items()[cell]))
    })
  })

  relief = frame.render_to_texture(columns * 2, rows * 2, transparent, (edit pass) => {
    pass.fill_with_alpha(:replace, pixel => survey(heights, pixel.uv * grid.size))
  })

  piles = frame.render_to_texture(columns, rows, transparent, (edit pass) => {
    pass.fill(pixel => {
      cell = cell_of(pixel)
      shading.gray(pile_of(cells.items()[cell], untouched.items()[cell]))
    })
  })

  ticks_left = gpu.Buffer.of(night.damp.ticks_left)
  handiwork = frame.render_to_texture(columns, rows, transparent, (edit pass) => {
    pass.fill(pixel => {
      point = pixel.uv * grid.size
      ridge = smoothstep(0.8, 2.2, height_at(piles, point))
      rgb(dampness_around(ticks_left.items(), point), ridge, lee_at(piles, point) * (1 - ridge))
    })
  })

  Maps { relief, water, sunk, handiwork }
}

pub fn Maps.relief_at(self, point: Vec2) -> Relief {
  texel = sample_smoothly(@relief, point * 2, grid.size * 2)
  Relief { height: texel.r, slope: texel.gb(), moon: texel.a }
}

pub fn Maps.wetness_at(self, point: Vec2) -> Wetness {
  texel = sample_smoothly(@water, point, grid.size)
  sunk: F32 = if 0 < texel.r < 1 { sample_smoothly(@sunk, point, grid.size).r } else { 0 }
  Wetness { cover: texel.r, front: texel.g, soaked: texel.b, afterglow: texel.a, sunk }
}

pub fn Maps.handiwork_at(self, point: Vec2) -> Handiwork {
  texel = sample_smoothly(@handiwork, point, grid.size)
  Handiwork { dampness: texel.r, ridge: texel.g, lee: texel.b }
}

// ## Damp sand

// It pales over its last minute.
const paling_ticks = 3600

// The average of nine cells, which softens a patch's edge.
fn dampness_around(ticks_left: [Dampness], point: Vec2) -> F32 {
  var sum: F32 = 0
  for k in 0..9 {
    near = point + vec2(F32(k % 3 - 1), F32(k / 3 - 1))
    cell = near.y.to_int_clamped(0, rows - 1) * columns + near.x.to_int_clamped(0, columns - 1)
    sum += saturate(F32(ticks_left[cell]) / paling_ticks)
  }

  sum / 9
}

// ## Ridges

// How high sand has been piled. A dune doesn't count, and nor does sand that only fills a hollow.
fn pile_of(word: u32, untouched: u16) -> F32 {
  min(height_of(word), height_of(word) - height_of(untouched))
}

fn lee_at(piles: Texture, point: Vec2) -> F32 {
  here = max(height_at(piles, point), 0)
  var lee: F32 = 0
  for k in 1..=6 {
    distance = F32(k) * 1.5
    above = height_at(piles, point + to_surf.xy() * distance) - here
    lee = max(lee, smoothstep(0.5, 1.6, above - distance * 0.22))
  }

  lee
}

// ## One word for each cell
// The low half is its height, and the high half is how many ticks it has been dry for.

fn pack(night: World) -> List<u32> {
  (heights, glows) = (night.beach.heights, night.glow.glows)
  var words = List.filled(cell_count, u32(0))
  for cell in 0..cell_count {
    words[cell] = u32((full_glow - glows[cell]) * 0x10000 + heights[cell])
  }

  words
}

fn cell_of(pixel: Fragment) -> Int { pixel.row() * columns + pixel.column() }

fn height_of(word: u32) -> F32 { (F32(word & 0xffff) - sand.level) / sand.grains_per_cell }

fn wetness_of(word: u32, cover: u8, age: u8) -> Rgba {
  ticks = F32(word >> 16)
  front: F32 = if cover == 0 { 0 } else { exp(-F32(age) / 22) }
  afterglow = 0.45 * exp(-ticks / 200) + 0.55 * (1 - ticks / full_glow).powi(3)
  rgba(F32(cover) / full_cover, front, exp(-ticks / 260), afterglow)
}

// Water that's cut off loses one of its cover for each tick that it has been dry.
fn sunk_of(word: u32, cover: u8) -> F32 {
  if cover == 0 { 0 } else { F32(word >> 16) / full_cover }
}

// ## Relief

fn survey(heights: Texture, point: Vec2) -> Rgba {
  here = height_at(heights, point)
  across = height_at(heights, point + vec2(0.5, 0)) - height_at(heights, point - vec2(0.5, 0))
  down = height_at(heights, point + vec2(0, 0.5)) - height_at(heights, point - vec2(0, 0.5))

  // Walks toward the moon, to find how steep the skyline is there.
  var skyline: F32 = 0, distance: F32 = 0.9
  for _ in 0..10 {
    skyline = max(skyline, (height_at(heights, point + to_moon.xy() * distance) - here) / distance)
    distance *= 1.4
  }

  rgba(here, across, down, smoothstep(to_moon.z + 0.16, to_moon.z - 0.16, skyline))
}

fn height_at(heights: Texture, point: Vec2) -> F32 { heights.sample(point / grid.size).r }

// A cubic B-spline, made of four of the GPU's own samples, so that no cell's corners show.
fn sample_smoothly(texture: Texture, texel: Vec2, size: Vec2) -> Rgba {
  corner = (texel - 0.5).map(floor)
  (across, down) = (spline_taps(texel.x - 0.5 - corner.x), spline_taps(texel.y - 0.5 - corner.y))
  low = (corner + vec2(across.low, down.low)) / size
  high = (corner + vec2(across.high, down.high)) / size
  top = texture.sample(low).mix(texture.sample(vec2(high.x, low.y)), across.share)
  bottom = texture.sample(vec2(low.x, high.y)).mix(texture.sample(high), across.share)
  top.mix(bottom, down.share)
}

// Where to take two samples along one axis, and the second one's share of the result.
data Taps { low: F32, high: F32, share: F32 }

fn spline_taps(t: F32) -> Taps {
  (first, last) = ((1 - t).powi(3) / 6, t.powi(3) / 6)
  second = (3 * t.powi(3) - 6 * t * t + 4) / 6
  share = 1 - first - second
  Taps { low: second / (first + second) - 0.5, high: last / share + 1.5, share }
}

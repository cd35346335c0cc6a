// How the water shows. It wells up in a cell and thins away again, a little behind the water
// itself, so that a dam makes no light blink or snap off.
import ./grid { Cell, cell_count }
import ./sand { Sand }
import ./water { Water, highest_level }

pub const full_cover = 60

// Running water gains this much cover in a tick. The backwash takes up to twice as much.
pub const welling = 5
pub const thinning = 2 * welling

pub type Cover = u8 where it <= full_cover

// The wave's bright edge has long gone by after this many ticks.
const oldest = 255

type Age = Int where 0 <= it <= oldest

// `ages` has how many ticks each covered cell is from the wave's edge, whether that's coming or
// going.
pub type Sheen { pub readonly covers: List<Cover>, pub readonly ages: List<u8> }
  where covers.size == cell_count and ages.size == cell_count

pub fn Sheen.new(flood: Water) -> Sheen {
  Sheen {
    covers: List<Cover>.filled_by(cell_count, cell => if flood.is_wet(cell) {
      full_cover
    } else {
      0
    }),
    ages: List.filled(cell_count, u8(oldest)),
  }
}

// Water always shows, changes gradually, and wells up to full while the wave runs up. Where it has
// gone, a ridge shows none, and anywhere else it sinks by one a tick until it's too thin to see.
pub spec fn Sheen.has_followed(
  self,
  before: Sheen,
  flood: Water,
  beach: Sand,
  is_running_up: Bool,
) -> Bool {
  every cell: Cell {
    (was, now) = (before.covers[cell], @covers[cell])
    if flood.is_wet(cell) {
      now > 0
        and was - thinning <= now <= was + welling
        and (not is_running_up or now == min(was + welling, full_cover))
    } else if beach.heights[cell] >= highest_level or was <= thinning {
      now == 0
    } else {
      now == was - 1
    }
  }
}

pub fn Sheen.follow(edit self, flood: Water, beach: Sand, is_running_up: Bool) {
  claim @has_followed(old self, flood, beach, is_running_up)

  follow_cells(edit @covers, edit @ages, flood, beach, is_running_up)
}

// In a browser, this loop is a third quicker over slices than over the fields themselves.
fn follow_cells(
  edit covers: [Cover],
  edit ages: [u8],
  flood: Water,
  beach: Sand,
  is_running_up: Bool,
) {
  require covers.size == cell_count and ages.size == cell_count

  for cell, arrival in flood.arrivals {
    cover = Int(covers[cell])
    if (cover == 0 and arrival == water.dry) or (cover == full_cover and arrival == 0) { continue }

    age = if cover == 0 { 0 } else { min(Int(ages[cell]) + 1, oldest) }
    if arrival == water.dry {
      is_gone = cover <= thinning or beach.heights[cell] >= highest_level
      covers[cell] = if is_gone { 0 } else { u8(cover - 1) }
      ages[cell] = u8(age)
    } else {
      // A detour can bring the backwash near all at once, so these two only move toward it.
      until_dry: Age = if is_running_up { oldest } else { min(flood.clock - arrival, oldest) }
      wanted = min((until_dry + 1) * welling, full_cover)
      covers[cell] = u8(wanted.clamp(cover - thinning, cover + welling))
      ages[cell] = u8(until_dry.clamp(age * 7 / 8 - 3, age))
    }
  }
}

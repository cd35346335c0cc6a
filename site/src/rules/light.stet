// The plankton's light. Only water brings it, and it lingers where the water has been.
import ./grid { Cell, cell_count }
import ./water { Water }

// The glow fades by one each tick, so an afterglow lasts for two minutes.
pub const full_glow = 7200

pub type Glow = Int where 0 <= it <= full_glow

pub type Light { pub readonly glows: List<Glow> } where glows.size == cell_count

pub fn Light.new() -> Light {
  claim every glow in result.glows { glow == 0 }

  Light { glows: List.filled(cell_count, 0) }
}

// Every wet cell is fully lit, and every dry one has faded by just one.
pub spec fn Light.has_followed(self, before: Light, flood: Water) -> Bool {
  every cell: Cell {
    @glows[cell] == (if flood.is_wet(cell) { full_glow } else { max(before.glows[cell] - 1, 0) })
  }
}

// This is the only way to change the light.
pub fn Light.follow(edit self, flood: Water) {
  claim @has_followed(old self, flood)

  for cell in 0..cell_count {
    @glows[cell] = if flood.is_wet(cell) { full_glow } else { max(@glows[cell] - 1, 0) }
  }
}

// All of the hatchlings, from the nest to the sea.
import random { Rng }
import ../rules/coast { Coast }
import ../rules/grid { cell_count }
import ../rules/sand { Sand }
import ./hatchling { Hatchling }
import ./nests { Nest }
import ./steering { Surroundings }
import ./swimmer { Swimmer, swimming_ticks }

// No more nests are laid while this many are on the sand or under it, which bounds a tick's work.
const most_waiting = 5000

// `crowd` has the number of crawlers in each cell.
pub type Colony {
  pub readonly nests: List<Nest> = [],
  pub readonly crawlers: List<Hatchling> = [],
  pub readonly swimmers: List<Swimmer> = [],
  pub readonly hatched: Int = 0,
  pub readonly home: Int = 0,
  crowd: List<Int>,
}
  // No hatchling is ever lost.
  claim @hatched == @crawlers.size + @home

pub fn Colony.new() -> Colony { Colony { crowd: List.filled(cell_count, 0) } }

// How many are on the sand or under it.
pub fn Colony.waiting(self) -> Int { @crawlers.size + @nests.sum(nest => Int(nest.eggs)) }

pub fn Colony.lay(edit self, clutch: [Nest]) {
  if @waiting() < most_waiting { @nests.extend(clutch) }
}

pub spec fn Colony.keeps_off_driftwood(self, land: Coast) -> Bool {
  every crawler in @crawlers { land.is_open(crawler.journey.cell) }
}

// Those that were in the sea are now home, and all the others are still here and have made headway.
pub spec fn Colony.has_advanced_from(self, before: Colony, land: Coast) -> Bool {
  ashore = before.crawlers.filter(crawler => not land.is_sea(crawler.journey.cell))
  @home == before.home + before.crawlers.size - ashore.size
    and @crawlers.size >= ashore.size
    and every k in 0..ashore.size { @crawlers[k].has_advanced_from(ashore[k], land) }
}

pub fn Colony.step(edit self, around: Surroundings, edit beach: Sand, edit rng: Rng) {
  proved require @keeps_off_driftwood(around.land)
  claim @keeps_off_driftwood(around.land)
  claim @has_advanced_from(old self, around.land)

  @swim(around.land)
  for edit crawler in @crawlers { crawler.step(around, edit beach, edit @crowd, edit rng) }
  @hatch(around.land, edit rng)
}

fn Colony.swim(edit self, land: Coast) {
  for edit one in @swimmers { one.age += 1 }
  @swimmers.retain(one => one.age < swimming_ticks)

  arrived = @crawlers.filter(crawler => land.is_sea(crawler.journey.cell))
  for one in arrived {
    @crowd[one.journey.cell] -= 1
    @swimmers.push(Swimmer {
      number: one.number,
      from: one.position(),
      heading: one.facing(),
      nature: one.nature,
    })
  }

  before = @crawlers.size
  @crawlers.retain(crawler => not land.is_sea(crawler.journey.cell))
  @home += before - @crawlers.size
}

// One that comes up under driftwood stays in its nest, and tries again.
fn Colony.hatch(edit self, land: Coast, edit rng: Rng) {
  for edit nest in @nests {
    nest.age += 1
    cell = nest.opening(edit rng) else continue
    if not land.is_open(cell) { continue }
    nest.eggs -= 1
    @hatched += 1
    @crawlers.push(Hatchling(@hatched, cell, land, edit rng))
    @crowd[cell] += 1
  }

  @nests.retain(nest => nest.eggs > 0)
}

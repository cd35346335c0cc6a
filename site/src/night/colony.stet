// All of the hatchlings, from the nest to the sea.
import random { Rng }
import ../rules/coast { Coast }
import ../rules/counter
import ../rules/grid { Cell, cell_count }
import ../rules/sand { Sand }
import ./hatchling { Hatchling }
import ./nests { Nest }
import ./steering { Surroundings }
import ./swimmer { Swimmer, swimming_ticks }
import ./erosion

// No wild nests are laid while this many are on the sand or under it, which bounds a tick's work.
const most_waiting = 5000

// No nest wakes if that would make more than this many.
pub const most_with_woken = 12_000

spec data Total { eggs: Int }

// `crowd` has the number of crawlers in each cell, and `laid` counts every egg that there has been.
// `sands` has the beach before each crawler's turn in the last tick, and after the last turn.
pub type Colony {
  pub readonly nests: List<Nest> = [],
  pub readonly crawlers: List<Hatchling> = [],
  pub readonly swimmers: List<Swimmer> = [],
  pub readonly hatched: Size = 0,
  pub readonly home: Size = 0,
  crowd: List<Size>,
  laid: ProofOnly<Total> = proof_only(Total { eggs: 0 }),
  sands: ProofOnly<List<Sand>> = proof_only([]),
} where crowd.size == cell_count
  // No hatchling is ever lost.
  claim @hatched == @crawlers.size + @home
  // The crawlers are in order of hatching, so no two have one number.
  claim every k in 0..@crawlers.size {
    @crawlers[k].number <= @hatched
      and every j in 0..k { @crawlers[j].number < @crawlers[k].number }
  }
  // No egg is lost either.
  claim @laid.eggs == eggs_in(@nests) + @hatched
  claim @crawlers.size + eggs_in(@nests) < most_waiting + nests.largest_clutch * nests.most_eggs
  claim every cell: Cell { @crowd[cell] == count_in(cell, @crawlers) }
  claim every one in @swimmers { one.age < swimming_ticks }

spec fn count_in(cell: Cell, crawlers: [Hatchling]) -> Int {
  crawlers.count(one => one.journey.cell == cell)
}

spec fn eggs_in(clutch: [Nest]) -> Int { clutch.sum(nest => Int(nest.eggs)) }

pub spec fn Colony.eggs_laid(self) -> Int { @laid.eggs }

pub fn Colony.new() -> Colony { Colony { crowd: List.filled(cell_count, 0) } }

// How many are on the sand or under it.
pub fn Colony.waiting(self) -> Int {
  claim terminates
  claim never panics
  claim result == @eggs_laid() - @home

  @crawlers.size + @nests.sum(nest => Int(nest.eggs))
}

pub fn Colony.lay(edit self, clutch: [Nest]) {
  proved require clutch.size <= nests.largest_clutch
  proved require every nest in clutch { nest.eggs <= nests.most_eggs }
  claim identical(@nests, old @nests + (if old @waiting() < most_waiting { clutch } else { [] }))
  claim @has_only_gained_nests(old self)

  if @waiting() >= most_waiting { return }
  @nests.extend(clutch)
  @laid = proof_only(Total { eggs: @laid.eggs + eggs_in(clutch) })
}

pub fn Colony.has_room_to_wake(self) -> Bool { @waiting() + nests.woken_eggs <= most_with_woken }

pub fn Colony.wake_nest(edit self, head: Cell) {
  proved require @has_room_to_wake()
  claim identical(@nests, old @nests + [nests.woken(head)]) and @has_only_gained_nests(old self)

  @nests.push(nests.woken(head))
  @laid = proof_only(Total { eggs: @laid.eggs + nests.woken_eggs })
}

pub spec fn Colony.has_only_gained_nests(self, before: Colony) -> Bool {
  identical(self, Colony { ..before, nests: @nests, laid: @laid })
    and @nests.size >= before.nests.size
    and identical(@nests[..before.nests.size], before.nests)
    and @eggs_laid() >= before.eggs_laid()
    and every ticks: Size { @sure_to_hatch(ticks) >= before.sure_to_hatch(ticks) }
}

pub spec fn Colony.keeps_off_driftwood(self, land: Coast) -> Bool {
  every crawler in @crawlers { land.is_open(crawler.journey.cell) }
}

pub spec fn Colony.can_hatch(self, land: Coast) -> Bool {
  every nest in @nests { nest.can_hatch(land) }
}

// How many will have hatched after this many more ticks, with the worst of luck.
pub spec fn Colony.sure_to_hatch(self, ticks: Int) -> Int { @hatched + eggs_due(@nests, ticks) }

spec fn eggs_due(clutch: [Nest], ticks: Int) -> Int {
  clutch.sum(nest => if nest.most_ticks_left() <= ticks { Int(nest.eggs) } else { 0 })
}

// No egg has been struck from the count, and each is a tick nearer to hatching.
pub spec fn Colony.has_ripened_from(self, before: Colony) -> Bool {
  @eggs_laid() >= before.eggs_laid()
    and every ticks: Size { @sure_to_hatch(ticks) >= before.sure_to_hatch(ticks + 1) }
}

spec fn Colony.ashore(self, land: Coast) -> [Hatchling] {
  @crawlers.filter(crawler => not land.is_sea(crawler.journey.cell))
}

// Those that were in the sea are now home, and all the others are still here and have made headway.
pub spec fn Colony.has_advanced_from(self, before: Colony, land: Coast) -> Bool {
  ashore = before.ashore(land)
  @home == before.home + before.crawlers.size - ashore.size
    and @crawlers.size >= ashore.size
    and every k in 0..ashore.size { @crawlers[k].has_advanced_from(ashore[k], land) }
    and @hatched >= before.hatched
    and every k in ashore.size..@crawlers.size { @crawlers[k].number > before.hatched }
}

// The first `count` to hatch will all be home after this many more ticks.
pub spec fn Colony.will_be_home(self, count: Int, ticks: Int, land: Coast) -> Bool {
  every one in @crawlers { one.number > count or one.most_ticks_left(land) < ticks }
}

// The crawlers took turns on the beach, each as the last had left it, and none climbed a wall.
pub spec fn Colony.has_climbed_fairly(self, before: Colony, land: Coast, beach: Sand) -> Bool {
  @has_taken_turns(before.ashore(land), beach)
}

spec fn Colony.has_taken_turns(self, before: [Hatchling], beach: Sand) -> Bool {
  @sands.size == before.size + 1
    and @crawlers.size >= before.size
    and identical(@sands[0], beach)
    and every k in 0..before.size {
      @crawlers[k].has_climbed_fairly(before[k], @sands[k], @sands[k + 1])
    }
}

pub fn Colony.step(edit self, around: Surroundings, edit beach: Sand, edit rng: Rng) {
  proved require @keeps_off_driftwood(around.land) and @can_hatch(around.land)
  claim @keeps_off_driftwood(around.land) and @can_hatch(around.land)
  claim @has_ripened_from(old self) and @eggs_laid() == (old self).eggs_laid()
  claim @has_advanced_from(old self, around.land)
  claim @has_climbed_fairly(old self, around.land, old beach)

  @swim(around.land)
  @crawl(around, edit beach, edit rng)
  @hatch(around.land, edit rng)
}

fn Colony.swim(edit self, land: Coast) {
  claim identical(@crawlers, (old self).ashore(land))

  for edit one in @swimmers { one.age += 1 }
  @swimmers.retain(one => one.age < swimming_ticks)

  arrived = @crawlers.filter(crawler => land.is_sea(crawler.journey.cell))
  for k, one in arrived {
    invariant every cell: Cell {
      @crowd[cell] == count_in(cell, @crawlers) - count_in(cell, arrived[..k])
    }

    @crowd[one.journey.cell] -= 1
    @swimmers.push(Swimmer {
      number: one.number,
      from: one.position(),
      heading: one.facing(),
      nature: one.nature,
    })
  }

  before = @crawlers.size
  @crawlers.retain(crawler => not land.is_sea(crawler.journey.cell))
  @home += before - @crawlers.size
}

fn Colony.crawl(edit self, around: Surroundings, edit beach: Sand, edit rng: Rng) {
  spec land = around.land
  spec before = old @crawlers
  proved require every one in @crawlers {
    around.land.is_open(one.journey.cell) and not around.land.is_sea(one.journey.cell)
  }

  claim @keeps_off_driftwood(land) and @crawlers.size == before.size
  claim every k in 0..before.size { @crawlers[k].has_advanced_from(before[k], land) }
  claim @has_taken_turns(before, old beach)

  @sands = proof_only([beach])
  for k, edit crawler in @crawlers {
    invariant @sands.size == k + 1
      and identical(@sands[0], old beach)
      and identical(@sands[k], beach)
    invariant every j in 0..k {
      @crawlers[j].has_climbed_fairly(before[j], @sands[j], @sands[j + 1])
    }

    crawler.step(around, edit beach, edit @crowd, edit rng)
    @sands = proof_only(@sands + [beach])
  }
}

fn Colony.hatch(edit self, land: Coast, edit rng: Rng) {
  proved require @can_hatch(land)
  spec elders = old @crawlers
  claim @can_hatch(land) and @has_ripened_from(old self)
  claim @crawlers.size >= elders.size and identical(@crawlers[..elders.size], elders)
  claim every k in elders.size..@crawlers.size {
    @crawlers[k].number > old @hatched and land.is_open(@crawlers[k].journey.cell)
  }

  spec before = old @nests
  for k in 0..@nests.size {
    invariant @nests.size == before.size and identical(@nests[k..], before[k..])
    invariant @laid.eggs == eggs_in(@nests) + @hatched
    invariant every ticks: Size {
      @hatched + eggs_due(@nests[..k], ticks) >= old @hatched + eggs_due(before[..k], ticks + 1)
    }

    cell = @nests[k].step(land, edit rng) else continue
    @hatched = counter.next(@hatched)
    @crawlers.push(Hatchling(@hatched, cell, land, edit rng))
    @crowd[cell] += 1
  }

  @nests.retain(nest => nest.eggs > 0)
}

pub proof fn all_will_hatch(turtles: Colony, land: Coast) {
  require turtles.can_hatch(land)
  claim turtles.sure_to_hatch(nests.longest_wait) == turtles.eggs_laid()
  claim turtles.sure_to_hatch(0) == turtles.hatched
}

pub proof fn draws_nearer(before: Colony, after: Colony, count: Int, ticks: Int, land: Coast) {
  require after.has_advanced_from(before, land) and count <= before.hatched
  require before.will_be_home(count, ticks, land)
  claim after.will_be_home(count, ticks - 1, land)
}

// All that hatched before the eldest on the beach are home.
pub proof fn elders_are_home(turtles: Colony) {
  claim if turtles.crawlers.first() is some(eldest) {
    turtles.home >= eldest.number - 1
  } else {
    turtles.home == turtles.hatched
  }

  size = turtles.crawlers.size
  prove every k in 0..size { turtles.crawlers[size - 1 - k].number <= turtles.hatched - k }
}

// If no other is near enough to have changed it, a crawler's step is as it was when the tick began.
pub proof fn walls_hold(before: Colony, after: Colony, land: Coast, beach: Sand, k: Size) {
  spec ashore = before.ashore(land)

  require after.has_advanced_from(before, land) and after.has_climbed_fairly(before, land, beach)
  require k < before.ashore(land).size
  require every j in 0..k {
    not grid.are_within(
      before.ashore(land)[j].journey.cell,
      before.ashore(land)[k].journey.cell,
      erosion.farthest_spoil + 1,
    )
  }

  spec from = ashore[k].journey.cell
  spec to = after.crawlers[k].journey.cell
  claim beach.rise(from, to) <= ashore[k].journey.highest_step()

  prove every j in 0..k + 1 { after.sands[j].rise(from, to) == beach.rise(from, to) }
}

// Nests, which swell and boil and then pour out their hatchlings.
import math { tau }
import random { Rng }
import shading { Vec2, direction, sqrt, vec2 }
import ../rules/coast { Coast }
import ../rules/grid { Cell }
import ./landscape { between }
import ./tide { ticks_per_second }

pub const most_eggs = 950
pub const largest_clutch = 63
const longest_delay = 18 * ticks_per_second

// Luck empties a nest in well under a minute. From this age on, it's no longer left to luck.
const overdue = 90 * ticks_per_second

// No egg stays under the sand for more ticks than this, which is just over two minutes.
pub const longest_wait = longest_delay + overdue + most_eggs

// A nest that wakes in a mark has this many eggs, and swells for just under a second.
pub const woken_eggs = 300
pub const swelling_ticks = 54

// `age` is in ticks. It's negative until the first hatchling can break the surface.
pub data Nest { center: Vec2, radius: F32, eggs: Size, age: Int, is_woken: Bool = false }

// It has eggs and a way out for them, and isn't behind its time.
pub spec fn Nest.can_hatch(self, land: Coast) -> Bool {
  0 < @eggs <= most_eggs
    and land.is_open(grid.cell_at(@center))
    and -longest_delay <= @age <= overdue + most_eggs - @eggs
}

// With the worst of luck, it's empty after this many ticks.
pub spec fn Nest.most_ticks_left(self) -> Int { max(overdue - @age, 0) + @eggs }

// Great nests make the tree's boughs, and small ones its twigs. Each kind has a range of eggs, a
// range of rows below the crown's edge, and the latest second at which it opens.
table Kind | fewest: Int | most: Int | top: F32 | bottom: F32 | latest: Int {
  great    | 700         | 950       | 10       | 35          | 3
  small    | 8           | 45        | 0        | 60          | 18
}

// A few great nests and many small ones, in a crown that's `width` cells across.
pub fn clutch(width: F32, land: Coast, edit rng: Rng) -> List<Nest> {
  claim result.size <= largest_clutch
  claim every nest in result { nest.can_hatch(land) }

  count = (width / 6.5).to_int_clamped(27, largest_clutch)
  first_great = rng.between(1, 7)
  var laid = List<Nest>()
  for k in 0..count {
    kind = if k % 9 == first_great { Kind.great } else { Kind.small }
    eggs = rng.between(kind.fewest, kind.most)
    across = (F32(k) + between(edit rng, 0, 1)) / F32(count) - 0.5
    row = 26 + 150 * across * across + between(edit rng, kind.top, kind.bottom)
    center = vec2(grid.size.x / 2 + across * width * 0.9, row)
    delay = rng.between(ticks_per_second / 2, kind.latest * ticks_per_second)
    if land.is_open(grid.cell_at(center)) {
      laid.push(Nest { center, radius: radius_for(eggs), eggs, age: -delay })
    }
  }

  laid
}

pub fn woken(head: Cell) -> Nest {
  claim grid.cell_at(result.center) == head and result.eggs == 300
  claim result.is_woken and -ticks_per_second < result.age < 0

  proof grid.center_is_inside(head)
  Nest {
    center: grid.center(head),
    radius: radius_for(woken_eggs),
    eggs: woken_eggs,
    age: -swelling_ticks,
    is_woken: true,
  }
}

fn radius_for(eggs: Int) -> F32 { sqrt(F32(eggs)) * 0.14 }

// Moves on by one tick, and returns the cell where a hatchling comes out, if one does. One that
// comes up under driftwood stays in the nest, and tries again.
pub fn Nest.step(edit self, land: Coast, edit rng: Rng) -> Cell? {
  proved require @can_hatch(land)
  claim @eggs == old @eggs - (if result is none { 0 } else { 1 })
  claim if result is some(cell) { land.is_open(cell) }
  claim @most_ticks_left() < (old self).most_ticks_left()
  claim @eggs == 0 or @can_hatch(land)
  claim @age == old @age + 1 and (result is not none or not @is_woken or @age != 0)

  @age += 1
  cell = try @opening(edit rng)
  if not land.is_open(cell) { return none }
  @eggs -= 1
  cell
}

// A full nest pours, and the last few trickle out long after the rest. Those are the stragglers.
// Someone is watching a woken nest, so its first hatchling isn't left to luck.
fn Nest.opening(self, edit rng: Rng) -> Cell? {
  if @age >= overdue or (@is_woken and @age == 0) { return grid.cell_at(@center) }
  if @age < 0 or not rng.chance(0.007 + F64(@eggs) / 330) { return none }
  grid.cell_at(
    @center + direction(between(edit rng, 0, tau)) * @radius * sqrt(between(edit rng, 0, 1))
  )
}

// Nests, which swell and boil and then pour out their hatchlings.
import math { tau }
import random { Rng }
import shading { Vec2, direction, sqrt, vec2 }
import ../rules/coast { Coast }
import ../rules/grid { Cell }
import ./landscape { between }
import ./tide { ticks_per_second }

// `age` is in ticks. It's negative until the first hatchling can break the surface.
pub data Nest { center: Vec2, radius: F32, eggs: Size, age: Int }

// Great nests make the tree's boughs, and small ones its twigs. Each kind has a range of eggs, a
// range of rows below the crown's edge, and the latest second at which it opens.
table Kind | fewest: Int | most: Int | top: F32 | bottom: F32 | latest: Int {
  great    | 700         | 950       | 10       | 35          | 3
  small    | 8           | 45        | 0        | 60          | 18
}

// A few great nests and many small ones, in a crown that's `width` cells across.
pub fn clutch(width: F32, land: Coast, edit rng: Rng) -> List<Nest> {
  count = (width / 6.5).to_int_clamped(27, 63)
  first_great = rng.between(1, 7)
  all = List.filled_by(count, k => {
    kind = if k % 9 == first_great { Kind.great } else { Kind.small }
    eggs = rng.between(kind.fewest, kind.most)
    across = (F32(k) + between(edit rng, 0, 1)) / F32(count) - 0.5
    row = 26 + 150 * across * across + between(edit rng, kind.top, kind.bottom)
    center = vec2(grid.size.x / 2 + across * width * 0.9, row)
    delay = rng.between(ticks_per_second / 2, kind.latest * ticks_per_second)
    Nest { center, radius: sqrt(F32(eggs)) * 0.14, eggs, age: -delay }
  })

  all.filter(nest => land.is_open(grid.cell_at(nest.center)))
}

// Where a hatchling comes up during this tick, if one does. A full nest pours, and the last few
// trickle out long after the rest. Those are the stragglers.
pub fn Nest.opening(self, edit rng: Rng) -> Cell? {
  if @age < 0 or @eggs == 0 or not rng.chance(0.007 + F64(@eggs) / 330) { return none }
  grid.cell_at(
    @center + direction(between(edit rng, 0, tau)) * @radius * sqrt(between(edit rng, 0, 1))
  )
}

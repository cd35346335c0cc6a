import ../rules/coast { Coast }
import ../rules/sand { Sand }

test "a beach has its sea at the bottom, driftwood in the way, and enough sand for its dunes" {
  var rng = random.new(each(1, 2, 3))
  scenery = Landscape(edit rng)
  (land, wanted) = (Coast(scenery.ground()), scenery.heights())
  expect land.is_sea(cell_count - 1) and not land.is_sea(0) and land.is_open(0)
  expect scenery.limbs.all(limb => not land.is_open(grid.cell_at(limb.to)))

  beach = Sand.shaped(wanted)
  for cell in 0..cell_count {
    expect land.is_sea(cell) or beach.heights[cell] == wanted[cell]
  }
}

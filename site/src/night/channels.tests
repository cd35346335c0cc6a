import shading { vec2 }
import ../rules/beaches { at }
import ./helpers { clean_world, drag, draw }
import ./world { World, set_beach }

test "a heap among eight channels fetches its sand from beyond them, and Undo takes it all back" {
  set_time_limit(2m)
  var world = clean_world()
  for row in 40..=96 by 8 {
    draw(edit world, :scoop, [vec2(290, F32(row)), vec2(390, F32(row))])
  }

  scooped = copy world.beach
  draw(edit world, :heap, [vec2(300, 68), vec2(380, 68)])
  for row in 40..=96 {
    for cell in at(290, row)..=at(389, row) {
      expect world.beach.heights[cell] >= scooped.heights[cell]
    }
  }

  expect world.beach.heights[at(305, 68)..=at(375, 68)].all(height => height >= sand.level + 6000)
  world.undo()
  expect world.beach == scooped
}

test "a heap doesn't take its own moat for a channel, where an old one has filled in" {
  var fresh = World(1), filled = World(1)
  (from, to) = (vec2(320, 60), vec2(350, 60))
  drag(edit filled, :scoop, from + vec2(0, 9), to + vec2(0, 9), radius: 4)
  set_beach(edit filled, fresh.beach)
  drag(edit filled, :heap, from, to, radius: 4)
  drag(edit fresh, :heap, from, to, radius: 4)
  expect filled.beach == fresh.beach
}

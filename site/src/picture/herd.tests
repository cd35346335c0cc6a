import ../night/world { World }

test "hatchlings are drawn facing the way that they go, and rowing" {
  var night = World(1)
  for _ in 0..200 { night.step() }
  before = night.turtles.crawlers[..50].map(on_the_beach)
  for _ in 0..10 { night.step() }
  after = night.turtles.crawlers[..50].map(on_the_beach)

  advances = List.filled_by(50, k => (after[k].at - before[k].at).dot(after[k].facing))
  expect advances.sum() > 25
  for k in 0..50 { expect after[k].beat > before[k].beat + 2 }
}

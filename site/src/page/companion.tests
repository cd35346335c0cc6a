import ../night/world { World }

test "a companion is followed without a jump from its nest into the sea, and then another is" {
  set_time_limit(120s)
  var night = World(1)
  night.nesting_width = 100
  expect find(none, night.turtles) is none
  while night.turtles.hatched == 0 { night.step() }

  var last = find(none, night.turtles) else panic("one has hatched")
  loop {
    night.step()
    next = find(last, night.turtles) else panic("others are still crossing")
    if next.number != last.number { break }
    expect (next.at - last.at).length() < 1
    last = next
  }

  expect last.is_home and last.at.y > 185
}

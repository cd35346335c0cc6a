import shading { vec2 }
import ../night/world { World }
import ./viewpoint { Viewpoint }

test "a companion is followed without a jump from its nest into the sea, and then another is" {
  set_time_limit(120s)
  var night = World(1)
  night.nesting_width = 100
  expect find(none, night.turtles) is none
  while night.turtles.hatched == 0 { night.step() }

  var last = find(none, night.turtles) else panic("one has hatched")
  loop {
    night.step()
    next = find(last, night.turtles) else panic("others are still crossing")
    if next.number != last.number { break }
    expect (next.at - last.at).length() < 1
    last = next
  }

  expect last.is_home and last.at.y > 185
}

// The toolbar takes up the last 56 rows of pixels.
test "in a low window, a companion stays in view and clear of the toolbar until it's home" {
  set_time_limit(120s)
  var night = World(1), seen = Viewpoint(), followed: Companion? = none
  seen.resize(vec2(1280, 350))
  while night.ticks < 35 * 60 { night.step() }
  while followed?.is_home != true {
    night.step()
    one = find(followed, night.turtles) else panic("some are still crossing")
    followed = one
    seen.glide(one.at, 7, 1.0 / 60)
    (first, last) = (seen.point_under(vec2(0, 0)), seen.point_under(vec2(1280, 350 - 56)))
    if night.ticks >= 37 * 60 {
      expect first.x < one.at.x < last.x and first.y < one.at.y - 1 and one.at.y + 1 < last.y
    }
  }

  expect night.ticks > 42 * 60
}

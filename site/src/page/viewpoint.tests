test "zooming keeps the same sand under the pointer" {
  var seen = Viewpoint()
  seen.resize(vec2(896, 448))
  seen.follow(Motion { x: 200, y: 300, scale: 4 })
  expect seen.point_under(vec2(200, 300)) == vec2(100, 150)
  expect seen.camera().size == vec2(112, 56)
}

test "no window or gesture shows what's beyond the beach" (
  width: u16,
  height: u16,
  moves: List<(i16, i16, u8)>,
) {
  var seen = Viewpoint()
  seen.resize(vec2(F32(width), F32(height)))
  for (dx, dy, tenths) in moves {
    seen.follow(Motion { x: 5, y: 5, dx: F64(dx), dy: F64(dy), scale: F64(tenths) / 10 })
  }

  (first, last) = (seen.point_under(vec2(0, 0)), seen.point_under(seen.window))
  expect first.x > -0.01 and first.y > -0.01 and last.x < 448.01 and last.y < 224.01
}

test "a hatchling that strays past the side of a phone's screen is followed there" {
  var seen = Viewpoint()
  seen.resize(vec2(390, 844))
  for _ in 0..300 { seen.glide(vec2(290, 175), 7, 1.0 / 60) }
  expect (seen.center - vec2(290, 175)).length() < 0.1
}

const close_up = Scene { pixel: 0.01, time: 0, plankton: 0, breaker: 0 }

// Whether a turtle that's heading down the picture covers a point `ahead` of it and to one `side`.
fn covers(beat: F32, ahead: F32, side: F32, afloat: F32 = 0) -> Bool {
  one = Turtle { at: vec2(10, 10), facing: vec2(0, 1), beat, nature: 0, afloat, opacity: 1 }
  one.color_at(close_up, vec2(10 - side, 10 + ahead)) is not none
}

test "a turtle has a head in front, and four flippers" {
  expect covers(0, 0.85, 0) and not covers(0, -0.7, 0)
  side: F32 = each(-1, 1)
  expect covers(0, 0.35, 0.6 * side) and covers(0, -0.55, 0.36 * side)
  expect not covers(0, -0.25, 0.55 * side)
}

test "the front flippers take turns on the sand, and pull together in the water" {
  reaching: F32 = -1.57
  expect covers(reaching, 0.62, 0.5) and not covers(reaching, 0.62, -0.5)
  expect covers(-reaching, 0.62, -0.5) and not covers(-reaching, 0.62, 0.5)
  expect covers(reaching, 0.62, 0.5, afloat: 1) and covers(reaching, 0.62, -0.5, afloat: 1)
}

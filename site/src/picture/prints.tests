test "a tread is smooth under the belly, and its dents alternate from side to side" {
  one = Turtle { at: vec2(0, 0), facing: vec2(0, 1), beat: 1.2, nature: 0, afloat: 0, opacity: 1 }
  expect tread(one, vec2(0, 0)).r == 0
  expect tread(one, vec2(0, 0.5)).r > 0.9 and tread(one, vec2(0, -0.5)).r < 0.1
  expect tread(one, vec2(0.7, 0.5)).r < 0.1 and tread(one, vec2(0.7, -0.5)).r > 0.9
}

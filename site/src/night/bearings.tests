import ../rules/beaches { at, straight_coast }

test "bearings lean toward the moon's path, and part at a log" {
  bearings = toward_the_moon(straight_coast((column, row) => row == 90 and 210 <= column <= 260), 1)
  expect bearings[at(100, 50)].x > 0 and bearings[at(380, 50)].x < 0
  expect bearings[at(100, 50)].y > 0 and bearings[at(380, 50)].y > 0
  expect bearings[at(230, 88)].x < -0.9 and bearings[at(240, 88)].x > 0.9
}

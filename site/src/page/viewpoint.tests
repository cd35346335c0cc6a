import ../night/landscape { Shore }

test "zooming keeps the same sand under the pointer" {
  var seen = Viewpoint()
  seen.resize(vec2(896, 448))
  seen.follow(Motion { x: 200, y: 300, scale: 4 })
  expect seen.point_under(vec2(200, 300)) == vec2(100, 150)
  expect seen.camera().size == vec2(112, 56)
}

test "no window or gesture shows what's beyond the beach" (
  width: u16,
  height: u16,
  moves: List<(i16, i16, u8)>,
) {
  var seen = Viewpoint()
  seen.resize(vec2(F32(width), F32(height)))
  for (dx, dy, tenths) in moves {
    seen.follow(Motion { x: 5, y: 5, dx: F64(dx), dy: F64(dy), scale: F64(tenths) / 10 })
  }

  (first, last) = (seen.point_under(vec2(0, 0)), seen.point_under(seen.window))
  expect first.x > -0.01 and first.y > -0.01 and last.x < 448.01 and last.y < 224.01
}

test "a hatchling that strays past the side of a phone's screen is followed there" {
  var seen = Viewpoint()
  seen.resize(vec2(390, 844))
  for _ in 0..300 { seen.glide(vec2(290, 175), 7, 1.0 / 60) }
  expect (seen.center - vec2(290, 175)).length() < 0.1
}

// The windows run from 320 to 4,400 pixels wide, and from 240 to 2,280 high.
fn in_window(wider: u8, higher: u8) -> Viewpoint {
  var seen = Viewpoint()
  seen.resize(vec2(320 + 16 * F32(wider), 240 + 8 * F32(higher)))
  seen
}

fn shows(seen: Viewpoint, point: Vec2) -> Bool {
  (first, last) = (seen.point_under(vec2(0, 0)), seen.point_under(seen.window))
  first.x < point.x < last.x and first.y < point.y < last.y
}

test "any window shows the shore, at first and after zooming back out" (
  wider: u8,
  higher: u8,
  bend: u8,
  dx: i16,
  dy: i16,
) {
  shore = vec2(224, Shore { bend: F32(bend) }.row_at(224))
  var seen = in_window(wider, higher)
  expect shows(seen, shore)

  seen.follow(Motion { x: 5, y: 5, dx: F64(dx), dy: F64(dy), scale: 8 })
  seen.follow(Motion { x: 5, y: 5, scale: 0 })
  expect shows(seen, shore)
}

test "in any window, any cell can be panned to after one zoom, or followed to" (
  wider: u8,
  higher: u8,
  cell: grid.Cell,
) {
  place = grid.center(cell)
  var panned = in_window(wider, higher), following = in_window(wider, higher)
  panned.follow(Motion { x: 0, y: 0, scale: 2 })
  way = ((panned.center - place) / panned.camera().size * panned.window).to_f64()
  panned.follow(Motion { x: 0, y: 0, dx: way.x, dy: way.y })
  expect shows(panned, place)

  for _ in 0..300 { following.glide(place, 7, 1.0 / 60) }
  expect shows(following, place)
}

// The toolbar, the buttons above it and the caption all lie within 110 pixels of an edge.
fn is_clear(seen: Viewpoint, point: Vec2) -> Bool {
  (first, last) = (seen.point_under(vec2(109, 109)), seen.point_under(seen.window - 109))
  first.x < point.x < last.x and first.y < point.y < last.y
}

// A run is some ticks at a steady pace, of up to a cell a tick each way.
test "once the view has caught up with a hatchling, it keeps it in any window, however it runs" (
  wider: u8,
  higher: u8,
  start: grid.Cell,
  runs: List<(i8, i8, u8)>,
) {
  var seen = Viewpoint(), at = grid.center(start), has_shown = false, has_been_clear = false
  seen.resize(vec2(320 + 16 * F32(wider), 320 + 8 * F32(higher)))
  for (dx, dy, ticks) in runs + [(0, 127, 255)] {
    for _ in 0..ticks {
      at = (at + vec2(F32(dx), F32(dy)) / 128).max(vec2(0.1, 0.1)).min(grid.size - 0.1)
      seen.glide(at, 7, 1.0 / 60)
      expect shows(seen, at) or not has_shown

      // The view stops at the edge of the beach, so there a hatchling may be under the controls.
      is_inland = 36 < at.x < 412 and 20 < at.y < 204
      expect is_clear(seen, at) or not has_been_clear or not is_inland
      has_shown = has_shown or (shows(seen, at) and seen.zoom >= 2)
      has_been_clear = is_clear(seen, at) and is_inland and seen.zoom >= 6
    }
  }

  expect has_shown
}

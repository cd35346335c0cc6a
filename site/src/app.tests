import shading
import test_tabs { BrowserTab, TestColor, css, open_blank_tab, open_tab, wait }
import ./night/world { World }
import ./page/companion { Companion }
import ./page/viewpoint { Viewpoint }
import ./rules/grid

with test_tabs

// The window has two pixels for each cell of the beach. Drawing in software is slow, so it's off
// except in `look`.
fn open_beach() -> BrowserTab {
  tab = open_blank_tab()
  tab.add_gpu()
  tab.resize(2 * grid.columns, 2 * grid.rows)
  tab.visit("/")
  tab.set_frame_rate(10)
  tab.set_gpu_drawing(false)
  tab
}

fn look(tab: BrowserTab) {
  tab.set_gpu_drawing(true)
  wait(200ms)
  tab.set_gpu_drawing(false)
}

fn color_of(tab: BrowserTab, column: Int, row: Int) -> TestColor {
  tab.color_at(css("canvas"), F64(2 * column + 1), F64(2 * row + 1))
}

fn colors_along(tab: BrowserTab, row: Int, from: Int, to: Int) -> List<TestColor> {
  List.filled_by(to - from, k => color_of(tab, from + k, row))
}

fn is_sand(color: TestColor) -> Bool { 70 < color.r < 180 and (color.b - color.r).abs() < 40 }
fn is_dark_water(color: TestColor) -> Bool { color.b > 2 * color.r and color.b < 110 }
fn is_glowing(color: TestColor) -> Bool { color.b > 170 and color.b > color.r + 90 }
fn is_hatchling(color: TestColor) -> Bool { color.r < 70 and color.b < 70 }
fn is_grass(color: TestColor) -> Bool { color.g > color.r + 5 and color.g + 8 > color.b }
fn is_wood(color: TestColor) -> Bool { color.r * 10 > color.b * 11 }
fn is_halo(color: TestColor) -> Bool { color.r > 130 and color.r > color.b + 45 }
fn is_moon(color: TestColor) -> Bool { color.r > 220 and color.r > color.b }

test "without a GPU, the page says what it needs" {
  tab = open_tab("/")
  expect tab.is_visible("A River of Hatchlings") and tab.is_visible("This page needs WebGPU.")
  expect not tab.is_visible("Scoop")
}

test "the first screen has grass, sand, driftwood, boiling nests, and the moon in the sea" {
  set_time_limit(4m)
  tab = open_beach()
  wait(500ms)
  look(tab)
  expect is_sand(color_of(tab, 224, 150))
  expect is_dark_water(color_of(tab, 330, 210))
  expect colors_along(tab, 203, 186, 198).any(is_moon)
  expect colors_along(tab, 2, 140, 200).count(is_grass) > 5
  for limb in World(1).scenery.limbs.filter(limb => limb.to_radius > 1.5) {
    expect is_wood(color_at(tab, limb.from.mix(limb.to, 0.5) + shading.vec2(0, 0.6)))
  }

  // Boiling sand has far deeper shadows than the wind's ripples do.
  nest = twin_after(700ms).turtles.nests.filter(one => one.eggs > 500 and one.age < 0)[2].center
  (column, row) = (nest.x.to_int_clamped(), nest.y.to_int_clamped())
  expect contrast(colors_along(tab, row, column - 5, column + 5))
    > 2 * contrast(colors_along(tab, row, column + 14, column + 24))
  expect not tab.is_visible("This page needs WebGPU.")
}

fn contrast(colors: [TestColor]) -> Int {
  blues = colors.map(color => color.b).sorted()
  blues[blues.size - 1] - blues[0]
}

test "the night waits while the GPU is lost, and is drawn again when it's back" {
  set_time_limit(4m)
  tab = open_beach()
  wait(4s)
  tab.lose_gpu(missing_for: 3s)
  wait(200ms)
  tally = tab.texts(css(".tally"))
  wait(1s)
  expect tab.texts(css(".tally")) == tally

  wait(4s)
  look(tab)
  trunk = World(1).scenery.limbs[0]
  expect is_wood(color_at(tab, trunk.from.mix(trunk.to, 0.5) + shading.vec2(0, 0.6)))
  expect tab.texts(css(".tally")) != tally
}

test "a great wave rolls in, and then lights the tracks and not the sand beside them" {
  set_time_limit(6m)
  tab = open_beach()
  wait(31500ms)
  look(tab)
  expect List.filled_by(25, k => color_of(tab, 330, 188 + k)).count(is_glowing) >= 3
  expect not colors_along(tab, 110, 200, 260).any(is_glowing)

  wait(4500ms)
  look(tab)
  expect 8 <= colors_along(tab, 110, 200, 260).count(is_glowing) <= 50
  expect not colors_along(tab, 12, 200, 220).any(is_glowing)
}

fn drag(tab: BrowserTab, from: (Int, Int), to: (Int, Int)) {
  tab.point_at(css("canvas"), F64(2 * from.0), F64(2 * from.1))
  tab.pointer_down()
  tab.point_at(css("canvas"), F64(2 * to.0), F64(2 * to.1))
  tab.pointer_up()
}

fn poke(tab: BrowserTab, column: Int, row: Int) { drag(tab, (column, row), (column, row)) }

test "light runs up a scooped channel and lingers, but doesn't pass a dam or reach a lone pit" {
  set_time_limit(6m)
  tab = open_beach()
  wait(7s)
  drag(tab, (20, 190), (20, 100))
  drag(tab, (320, 182), (320, 110))
  drag(tab, (140, 120), (140, 140))
  tab.click("Heap")
  drag(tab, (305, 142), (335, 142))
  tab.click("Call a wave")
  wait(6s)
  expect tab.is_disabled("Call a wave")
  look(tab)
  expect is_glowing(color_of(tab, 20, 120)) and not is_glowing(color_of(tab, 32, 140))
  expect is_glowing(color_of(tab, 320, 155)) and not is_glowing(color_of(tab, 320, 125))
  expect not is_glowing(color_of(tab, 140, 130))
  flooded = color_of(tab, 20, 140)

  wait(18s)
  expect tab.is_enabled("Call a wave")
  look(tab)
  (lingering, never_lit) = (color_of(tab, 20, 140), color_of(tab, 34, 140))
  expect lingering.b > never_lit.b + 20 and lingering.g + 40 < flooded.g
}

test "a dam that's heaped behind the light is dry at once, and the light above it dims away" {
  set_time_limit(6m)
  tab = open_beach()
  wait(300ms)
  drag(tab, (320, 182), (320, 30))
  tab.click("Heap")
  tab.click("Call a wave")
  wait(3700ms)
  drag(tab, (305, 142), (335, 142))
  look(tab)
  expect not is_glowing(color_of(tab, 320, 142))
  cut_off = color_of(tab, 320, 130)

  wait(200ms)
  look(tab)
  sinking = color_of(tab, 320, 130)

  wait(200ms)
  look(tab)
  sunk = color_of(tab, 320, 130)
  expect is_glowing(cut_off) and not is_glowing(sunk)
  expect cut_off.g > sinking.g + 20 and sinking.g > sunk.g + 20

  wait(2s)
  look(tab)
  (lingering, never_lit) = (color_of(tab, 320, 130), color_of(tab, 320, 40))
  expect lingering.b > never_lit.b + 40 and not is_glowing(lingering)
  expect is_glowing(color_of(tab, 320, 155)) and not is_glowing(color_of(tab, 320, 142))
}

test "a sheet of swash that's cut off doesn't flare up as it sinks" {
  set_time_limit(6m)
  tab = open_beach()
  wait(35500ms)
  look(tab)
  before = colors_along(tab, 166, 365, 373).sum(color => color.g)

  tab.click("Heap")
  drag(tab, (280, 172), (440, 172))
  wait(200ms)
  look(tab)
  expect colors_along(tab, 166, 365, 373).sum(color => color.g) < before * 11 / 10

  wait(400ms)
  look(tab)
  expect colors_along(tab, 166, 365, 373).sum(color => color.g) < before * 2 / 3
}

// The page's first world as it should be after this long.
fn twin_after(time: Duration) -> World {
  var twin = World(1)
  for _ in 0..time.ms() * 6 / 100 { twin.step() }
  twin
}

fn color_at(tab: BrowserTab, point: shading.Vec2) -> TestColor {
  tab.color_at(css("canvas"), F64(2 * point.x), F64(2 * point.y))
}

test "hatchlings are drawn where they are, stir up light in the sea, and are counted" {
  set_time_limit(6m)
  tab = open_beach()
  wait(24s)
  look(tab)
  turtles = twin_after(24200ms).turtles
  for k in 0..20 {
    expect is_hatchling(color_at(tab, turtles.crawlers[1000 + k * 150].position()))
  }

  near_surface = turtles.swimmers.filter(one => one.depth() < 0.4)[..20]
  wakes = near_surface.map(one => one.position() - one.facing() * 1.5)
  expect wakes.count(point => color_at(tab, point).b > 110) >= 10

  // The page last counted them one tick ago.
  counted = twin_after(24190ms).turtles
  (crossing, home) = (counted.crawlers.size.with_commas(), counted.home.with_commas())
  expect tab.texts(css(".tally")) == ["{crossing} crossing · {home} home"]
}

test "following a hatchling brings it close, and names it" {
  set_time_limit(4m)
  tab = open_beach()
  tab.click("Follow one")
  wait(8s)
  look(tab)
  expect tab.texts(css(".hint")) == ["Hatchling 1 is on its way."]

  // The camera trails a little behind it. From afar it would be four pixels long.
  near_middle = List.filled_by(
    20 * 14,
    k => tab.color_at(css("canvas"), F64(400 + k % 20 * 5), F64(224 + k / 20 * 5)),
  )
  expect near_middle.count(is_hatchling) >= 6 and near_middle.any(is_sand)
  expect near_middle.any(is_halo)

  tab.click("Follow one")
  expect tab.is_enabled("Zoom out")
  wait(3s)
  expect tab.is_disabled("Zoom out")
  expect tab.texts(css(".hint")) == [usual_hint]
}

test "in a low window, a followed hatchling rides the backwash above the toolbar" {
  set_time_limit(6m)
  tab = open_beach()
  tab.resize(1280, 350)
  wait(35s)
  tab.click("Follow one")
  wait(7300ms)
  look(tab)
  expect tab.texts(css(".hint")) == ["Hatchling 7,235 is on its way."]

  // Only its ring is so red. That's 64 pixels across, and it has been left as far behind as it may.
  row: F64 = 350 - 110
  ring =
    List.filled_by(480, k => 400 + k).filter(x => tab.color_at(css("canvas"), F64(x), row).r > 150)
  expect 60 < (ring.last() else 0) - (ring.first() else 0) < 70
  expect row + 35 < tab.bounding_box(css(".controls")).y
}

test "a wide, low window shows the sea" {
  set_time_limit(4m)
  tab = open_beach()
  tab.resize(896, 224)
  wait(300ms)
  look(tab)
  expect is_dark_water(tab.color_at(css("canvas"), 200, 215))
}

test "the wheel, a pinch and the keys all zoom" {
  set_time_limit(4m)
  tab = open_beach()
  wait(300ms)
  tab.scroll_by(css("canvas"), 0, -200)
  expect tab.is_enabled("Zoom out")
  tab.press_in("Scoop", "0")
  expect tab.is_disabled("Zoom out")

  tab.finger_down(css("canvas"), 400, 200)
  tab.finger_down(css("canvas"), 450, 200, finger: 2)
  tab.finger_move(css("canvas"), 550, 200, finger: 2)
  expect tab.is_enabled("Zoom out")
}

const slider = "Seconds between great waves"

const controls: [Str; _] = [
  "Scoop",
  "Heap",
  "Undo",
  "Follow one",
  "Call a wave",
  slider,
  "Wild nests",
  "New beach",
]

test "the keys zoom whichever control has the focus, and the slider keeps its arrows" {
  set_time_limit(4m)
  tab = open_beach()
  poke(tab, 343, 73)  // Undo can't have the focus while it's disabled.
  for control in controls {
    tab.press_in(control, "+")
    expect tab.is_enabled("Zoom out")
    tab.press_in(control, "0")
    expect tab.is_disabled("Zoom out")
  }

  tab.press_in(slider, "right")
  expect tab.is_visible("31 s")
}

test "every control is inside the window, at any width from a small phone's up" {
  set_time_limit(4m)
  tab = open_blank_tab()
  tab.add_gpu()
  tab.add_touch_screen()
  tab.visit("/")
  tab.set_gpu_drawing(false)

  // The last three are the narrowest that have full-sized buttons, Undo among them, and labels.
  for width in List.filled_by(16, k => 320 + 32 * k) + [385, 449, 865] {
    tab.resize(width, 600)
    for control in controls {
      box = tab.bounding_box(control)
      expect box.x >= 0 and box.x + box.width <= F64(width) and box.width >= 24
    }

    expect tab.bounding_box(slider).width >= 48
    (undo, zoom) = (tab.bounding_box("Undo"), tab.bounding_box("Zoom in"))
    expect undo.x + undo.width < zoom.x and undo.y + undo.height <= 600
  }
}

test "the slider brings the wave sooner, and a new beach starts the count again" {
  set_time_limit(4m)
  tab = open_beach()
  tab.type("Seconds between great waves", "10")
  expect tab.is_visible("10 s")
  wait(9s)
  expect tab.is_enabled("Call a wave")
  wait(2s)
  expect tab.is_disabled("Call a wave")

  tab.click("New beach")
  wait(400ms)
  expect tab.texts(css(".tally")) == ["0 crossing · 0 home"]
}

test "no control stops the hatching, even if it's used before a beach's first tick" {
  set_time_limit(4m)
  tab = open_beach()
  if each("first beach", "new beach") == "new beach" {
    wait(300ms)
    tab.click("New beach")
  }

  control = each("Call a wave", "Follow one", "Zoom in")
  tab.click(control)
  wait(3s)
  expect tab.is_disabled("Call a wave") == (control == "Call a wave")
  expect tab.texts(css(".tally")) != ["0 crossing · 0 home"]
}

test "a poke leaves a pit and a hold with Shift a mound, each lit from the moon's side" {
  set_time_limit(4m)
  tab = open_beach()
  wait(300ms)
  drag(tab, (180, 140), (180, 140))
  tab.key_down("shift")
  tab.point_at(css("canvas"), 2 * 230, 2 * 140)
  tab.pointer_down()
  wait(600ms)
  look(tab)
  expect color_of(tab, 177, 140).r + 30 < color_of(tab, 183, 140).r
  expect color_of(tab, 227, 140).r > color_of(tab, 233, 140).r + 30
}

test "a poke that's made before the first frame lands under the pointer" {
  set_time_limit(4m)
  tab = open_beach()
  drag(tab, (180, 140), (180, 140))
  wait(300ms)
  look(tab)
  expect color_of(tab, 177, 140).r + 30 < color_of(tab, 183, 140).r
}

test "a poke lands under the pointer after a resize, even if nothing has been drawn since" {
  set_time_limit(4m)
  tab = open_beach()
  tab.resize(500, 700)
  wait(300ms)
  match each("playing", "new beach", "no GPU") {
    "new beach" => tab.click("New beach")
    "no GPU" => tab.lose_gpu(missing_for: 1s)
    else => {}
  }

  tab.resize(2 * grid.columns, 2 * grid.rows)
  drag(tab, (180, 140), (180, 140))
  wait(2500ms)
  look(tab)
  expect color_of(tab, 177, 140).r + 30 < color_of(tab, 183, 140).r
}

// The top of a shell is darker than sand or a wake, but catches more light than a shadow does.
fn is_shell(color: TestColor) -> Bool { color.r >= 15 and color.b < 90 }

test "up close, each hatchling has a shell, on the sand and in the sea" {
  set_time_limit(6m)
  tab = open_beach()
  wait(24s)
  for _ in 0..2 { tab.press("+") }
  for _ in 0..10 { tab.press("down") }
  look(tab)

  // The window now has eight pixels for each cell, from this corner.
  corner = shading.vec2(168, 140)
  turtles = twin_after(24200ms).turtles
  crawling = turtles.crawlers.filter(one => one.gait == :crawling).map(one => one.position())
  swimming = turtles.swimmers.filter(one => one.depth() < 0.25).map(one => one.position())
  for places in [crawling, swimming] {
    shown = places.map(place => place - corner).filter(at => 40 < at.x < 110 and 2 < at.y < 54)
    expect shown[..12].all(at => is_shell(color_at(tab, at * 4)))
  }
}

test "a right click leaves the sand alone, where a left one leaves a pit" {
  set_time_limit(4m)
  tab = open_beach()
  wait(300ms)
  tab.right_click(css("canvas"))
  look(tab)
  expect (color_of(tab, 227, 112).r - color_of(tab, 221, 112).r).abs() < 20

  tab.click(css("canvas"))
  look(tab)
  expect color_of(tab, 227, 112).r - color_of(tab, 221, 112).r > 30
}

// The view of a page that has followed a hatchling from the start, for this long.
fn following_view(time: Duration) -> Viewpoint {
  var twin = World(1), seen = Viewpoint(), followed: Companion? = none
  seen.resize(grid.size * 2)
  for _ in 0..time.ms() * 6 / 100 {
    twin.step()
    followed = companion.find(followed, twin.turtles)
    if followed is some(one) { seen.glide(one.at, 7, 1.0 / 60) }
  }

  seen
}

// How much the sand's brightness ripples along a line. Prints are about a cell apart, so each point
// is compared with the two that are half a cell away. A groove's smooth shading doesn't count.
fn rippling(tab: BrowserTab, seen: Viewpoint, from: shading.Vec2, way: shading.Vec2) -> Int {
  camera = seen.camera()
  blues = List.filled_by(12, k => {
    color_at(tab, (from + way * F32(k) / 4 - camera.top_left) / camera.size * grid.size).b
  })

  List.filled_by(8, k => (2 * blues[k + 2] - blues[k] - blues[k + 4]).abs()).sum()
}

test "while one is followed, hatchlings leave two rows of flipper prints" {
  set_time_limit(6m)
  tab = open_beach()
  tab.click("Follow one")
  wait(4500ms)

  // Prints are pressed by drawing, so there are none where a hatchling walked with that turned off.
  for _ in 0..5 { look(tab) }

  (earlier, later, now) = (twin_after(4700ms), twin_after(5100ms), twin_after(5500ms))
  seen = following_view(5500ms)
  var tracks = 0, on_rows = 0, beside = 0
  for k, one in earlier.turtles.crawlers {
    // This looks only at tracks that are in view, and that no other hatchling is standing on.
    (from, to) = (one.position(), later.turtles.crawlers[k].position())
    (offset, middle) = (from - seen.center, from.mix(to, 0.4))
    is_shown = offset.x.abs() < 28 and offset.y.abs() < 12 and (to - from).length() > 3
    is_covered = now.turtles.crawlers.any(other => (other.position() - middle).length() < 2.5)
    if not is_shown or is_covered { continue }

    way = (to - from).normalize_or_zero()
    tracks += 1
    for aside in [way.perpendicular(), -way.perpendicular()] {
      on_rows += rippling(tab, seen, from + aside * 0.45, way)
      beside += rippling(tab, seen, from + aside * 1.4, way)
    }
  }

  expect tracks >= 2
  expect on_rows > 3 * beside
}

const usual_hint = "Drag to shape the sand. Scroll or pinch to look closer."
const poke_hint = "Poke the sand to wake a nest."

test "with Wild nests off, the beach empties and asks for a poke, and so does a new one" {
  set_time_limit(6m)
  tab = open_beach()
  expect tab.is_checked("Wild nests")
  wait(5s)
  tab.click("Wild nests")
  wait(1s)
  expect tab.texts(css(".hint")) == [usual_hint]

  wait(69s)
  laid = twin_after(100ms).turtles.waiting()
  expect tab.texts(css(".tally")) == ["0 crossing · {laid.with_commas()} home"]
  expect tab.texts(css(".hint")) == [poke_hint]

  tab.click("New beach")
  wait(20s)
  expect not tab.is_checked("Wild nests")
  expect tab.texts(css(".tally")) == ["0 crossing · 0 home"]
  expect tab.texts(css(".hint")) == [poke_hint]

  tab.click("Wild nests")
  expect tab.texts(css(".hint")) == [usual_hint]
  wait(32s)
  expect tab.texts(css(".tally")) != ["0 crossing · 0 home"]
}

// The red of a stretch of sand, as a percentage of that 20 rows above it, since clouds dim both.
fn paleness(tab: BrowserTab, row: Int, from: Int, to: Int) -> Int {
  (here, above) = (colors_along(tab, row, from, to), colors_along(tab, row - 20, from, to))
  100 * here.sum(color => color.r) / above.sum(color => color.r)
}

test "a fresh ridge is dark, and pales over the last of its five minutes" {
  set_time_limit(10m)
  tab = open_beach()
  tab.click("Wild nests")
  tab.click("Heap")
  drag(tab, (190, 140), (240, 140))
  wait(240s)
  look(tab)
  damp = paleness(tab, 140, 205, 225)

  wait(27s)
  look(tab)
  drying = paleness(tab, 140, 205, 225)

  wait(34s)
  look(tab)
  expect drying > damp + 5 and paleness(tab, 140, 205, 225) > drying + 5
}

fn is_gold(color: TestColor) -> Bool { color.r > 120 and color.r > color.b }

test "in a great wave, a ridge stands gold above its shadow, and a channel and a dune don't" {
  set_time_limit(6m)
  tab = open_beach()
  tab.click("Wild nests")
  drag(tab, (320, 182), (320, 110))
  tab.click("Heap")
  drag(tab, (190, 140), (240, 140))
  drag(tab, (280, 110), (280, 150))
  tab.click("Call a wave")
  wait(6s)
  look(tab)
  expect colors_along(tab, 140, 200, 230).all(is_gold) and is_gold(color_of(tab, 279, 130))
  expect color_of(tab, 215, 134).b + 10 < color_of(tab, 215, 120).b
  expect is_glowing(color_of(tab, 320, 130)) and not colors_along(tab, 130, 310, 330).any(is_gold)
  expect not colors_along(tab, 8, 250, 290).any(is_gold)
}

test "a poke on a clean beach wakes a nest, which swells pale before any hatchling shows" {
  set_time_limit(6m)
  tab = open_beach()
  tab.click("Wild nests")
  wait(1s)
  drag(tab, (343, 73), (343, 73))
  wait(2700ms)
  look(tab)
  expect not colors_along(tab, 69, 320, 370).any(is_gold)
  expect tab.texts(css(".hint")) == [poke_hint]

  wait(500ms)
  look(tab)
  expect colors_along(tab, 69, 339, 351).count(is_gold) >= 5
  expect colors_along(tab, 69, 354, 366).any(color => color.r > color_of(tab, 375, 69).r + 30)
  expect tab.texts(css(".tally")) == ["0 crossing · 0 home"]
  expect tab.texts(css(".hint")) == [usual_hint]

  wait(500ms)
  expect tab.texts(css(".tally")) != ["0 crossing · 0 home"]
}

test "Undo is disabled at first, after a pinch, a wheel or a tap in the sea, and on a new beach" {
  set_time_limit(4m)
  tab = open_beach()
  expect tab.is_disabled("Undo")
  poke(tab, 224, 190)
  wait(200ms)
  expect tab.is_disabled("Undo")

  tab.scroll_by(css("canvas"), 0, -200)
  tab.finger_down(css("canvas"), 400, 200)
  wait(100ms)
  tab.finger_down(css("canvas"), 450, 200, finger: 2)
  tab.finger_move(css("canvas"), 550, 200, finger: 2)
  tab.finger_up(finger: 2)
  tab.finger_up()
  expect tab.is_disabled("Undo")
  wait(200ms)
  expect tab.is_disabled("Undo")

  poke(tab, 224, 100)
  wait(each(0ms, 200ms))
  expect tab.is_enabled("Undo")
  tab.click("New beach")
  expect tab.is_disabled("Undo")
  wait(400ms)
  expect tab.is_disabled("Undo")
}

fn has_pit(tab: BrowserTab, column: Int, row: Int) -> Bool {
  color_of(tab, column - 3, row).r + 30 < color_of(tab, column + 3, row).r
}

test "one press takes back all of a drag round corners, and Undo waits until the finger lifts" {
  set_time_limit(6m)
  tab = open_beach()
  tab.click("Wild nests")
  poke(tab, 180, 140)
  tab.point_at(css("canvas"), 2 * 200, 2 * 150)
  tab.pointer_down()
  for (column, row) in [(200, 120), (220, 120), (220, 150), (240, 150), (240, 130)] {
    expect tab.is_disabled("Undo")
    tab.press("ctrl+z")
    tab.point_at(css("canvas"), F64(2 * column), F64(2 * row))
    wait(100ms)
  }

  tab.pointer_up()
  look(tab)
  expect [180, 200, 220, 240].all(column => has_pit(tab, column, 140))

  tab.click("Undo")
  look(tab)
  expect [180, 200, 220, 240].filter(column => has_pit(tab, column, 140)) == [180]

  // The button is disabled while it has the focus, and the keys still work.
  tab.click("Undo")
  expect tab.is_disabled("Undo")
  tab.press("+")
  expect tab.is_enabled("Zoom out")
  tab.press("0")
  poke(tab, 200, 140)
  tab.press("ctrl+z")
  look(tab)
  expect not has_pit(tab, 180, 140) and not has_pit(tab, 200, 140)

  wait(4s)
  expect tab.is_disabled("Undo") and tab.texts(css(".hint")) == [poke_hint]
}

test "Ctrl+Z and Cmd+Z undo whichever control has the focus, and not while Undo is disabled" {
  set_time_limit(4m)
  tab = open_beach()
  keys = each("ctrl+z", "meta+z")
  for control in controls {
    tab.press(keys)
    poke(tab, 343, 73)
    for other in ["z", "ctrl+shift+z"] { tab.press_in(control, other) }
    wait(100ms)
    expect tab.is_enabled("Undo")

    tab.press_in(control, keys)
    wait(100ms)
    expect tab.is_disabled("Undo")
  }
}

test "Undo can be pressed ten times, even between two ticks, and the eleventh tap wakes its nest" {
  set_time_limit(4m)
  tab = open_beach()
  tab.click("Wild nests")
  pause = each(0ms, 100ms)
  for k in 0..11 {
    poke(tab, 60 + 30 * k, 60)
    wait(pause)
  }

  for _ in 0..10 {
    tab.click("Undo")
    wait(pause)
  }

  expect tab.is_disabled("Undo")
  tab.press("ctrl+z")
  wait(60s)
  (crossing, _) = tab.texts(css(".tally"))[0].cut(' ')
  expect tab.texts(css(".tally")) == ["{crossing} crossing · 300 home"]
}

test "Undo is disabled five minutes after the last stroke" {
  set_time_limit(10m)
  tab = open_beach()
  tab.click("Wild nests")
  wait(1s)
  poke(tab, 224, 170)
  wait(299s)
  expect tab.is_enabled("Undo")
  wait(2s)
  expect tab.is_disabled("Undo")
}

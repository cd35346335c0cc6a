// What the page draws.
import shading { Vec2, vec2 }
import test_tabs { BrowserTab, TestColor, css, wait }
import ./helpers {
  color_at, color_of, colors_along, drag, is_dark_water, is_glowing, is_gold, is_grass,
  is_hatchling, is_moon, is_sand, is_shell, is_wood, look, open_beach, poke, poke_hint, twin_after,
  usual_hint,
}
import ./night/world { World }
import ./page/companion { Companion }
import ./page/viewpoint { Viewpoint }
import ./rules/grid

with test_tabs

fn contrast(colors: [TestColor]) -> Int {
  blues = colors.map(color => color.b).sorted()
  blues[blues.size - 1] - blues[0]
}

// The red of a stretch of sand, as a percentage of that 20 rows above it, since clouds dim both.
fn paleness(tab: BrowserTab, row: Int, from: Int, to: Int) -> Int {
  (here, above) = (colors_along(tab, row, from, to), colors_along(tab, row - 20, from, to))
  100 * here.sum(color => color.r) / above.sum(color => color.r)
}

// The view of a page that has followed a hatchling from the start, for this long.
fn following_view(time: Duration) -> Viewpoint {
  var twin = World(1), seen = Viewpoint(), followed: Companion? = none
  seen.resize(grid.size * 2)
  for _ in 0..time.ms() * 6 / 100 {
    twin.step()
    followed = companion.find(followed, twin.turtles)
    if followed is some(one) { seen.glide(one.at, 7, 1.0 / 60) }
  }

  seen
}

// How much the sand's brightness ripples along a line. Prints are about a cell apart, so each point
// is compared with the two that are half a cell away. A groove's smooth shading doesn't count.
fn rippling(tab: BrowserTab, seen: Viewpoint, from: Vec2, way: Vec2) -> Int {
  camera = seen.camera()
  blues = List.filled_by(12, k => {
    color_at(tab, (from + way * F32(k) / 4 - camera.top_left) / camera.size * grid.size).b
  })

  List.filled_by(8, k => (2 * blues[k + 2] - blues[k] - blues[k + 4]).abs()).sum()
}

test "the first screen has grass, sand, driftwood, boiling nests, and the moon in the sea" {
  set_time_limit(4m)
  tab = open_beach()
  wait(500ms)
  look(tab)
  expect is_sand(color_of(tab, 224, 150))
  expect is_dark_water(color_of(tab, 330, 210))
  expect colors_along(tab, 203, 186, 198).any(is_moon)
  expect colors_along(tab, 2, 140, 200).count(is_grass) > 5
  for limb in World(1).scenery.limbs.filter(limb => limb.to_radius > 1.5) {
    expect is_wood(color_at(tab, limb.from.mix(limb.to, 0.5) + vec2(0, 0.6)))
  }

  // Boiling sand has far deeper shadows than the wind's ripples do.
  nest = twin_after(700ms).turtles.nests.filter(one => one.eggs > 500 and one.age < 0)[2].center
  (column, row) = (nest.x.to_int_clamped(), nest.y.to_int_clamped())
  expect contrast(colors_along(tab, row, column - 5, column + 5))
    > 2 * contrast(colors_along(tab, row, column + 14, column + 24))
  expect not tab.is_visible("This page needs WebGPU.")
}

test "a great wave rolls in, and then lights the tracks and not the sand beside them" {
  set_time_limit(6m)
  tab = open_beach()
  wait(31500ms)
  look(tab)
  expect List.filled_by(25, k => color_of(tab, 330, 188 + k)).count(is_glowing) >= 3
  expect not colors_along(tab, 110, 200, 260).any(is_glowing)

  wait(4500ms)
  look(tab)
  expect 8 <= colors_along(tab, 110, 200, 260).count(is_glowing) <= 50
  expect not colors_along(tab, 12, 200, 220).any(is_glowing)
}

test "light runs up a scooped channel and lingers, but doesn't pass a dam or reach a lone pit" {
  set_time_limit(6m)
  tab = open_beach()
  wait(7s)
  drag(tab, (20, 190), (20, 100))
  drag(tab, (320, 182), (320, 110))
  drag(tab, (140, 120), (140, 140))
  tab.click("Heap")
  drag(tab, (305, 142), (335, 142))
  tab.click("Call a wave")
  wait(6s)
  expect tab.is_disabled("Call a wave")
  look(tab)
  expect is_glowing(color_of(tab, 20, 120)) and not is_glowing(color_of(tab, 32, 140))
  expect is_glowing(color_of(tab, 320, 155)) and not is_glowing(color_of(tab, 320, 125))
  expect not is_glowing(color_of(tab, 140, 130))
  flooded = color_of(tab, 20, 140)

  wait(18s)
  expect tab.is_enabled("Call a wave")
  look(tab)
  (lingering, never_lit) = (color_of(tab, 20, 140), color_of(tab, 34, 140))
  expect lingering.b > never_lit.b + 20 and lingering.g + 40 < flooded.g
}

test "a dam that's heaped behind the light is dry at once, and the light above it dims away" {
  set_time_limit(6m)
  tab = open_beach()
  wait(300ms)
  drag(tab, (320, 182), (320, 30))
  tab.click("Heap")
  tab.click("Call a wave")
  wait(3700ms)
  drag(tab, (305, 142), (335, 142))
  look(tab)
  expect not is_glowing(color_of(tab, 320, 142))
  cut_off = color_of(tab, 320, 130)

  wait(200ms)
  look(tab)
  sinking = color_of(tab, 320, 130)

  wait(200ms)
  look(tab)
  sunk = color_of(tab, 320, 130)
  expect is_glowing(cut_off) and not is_glowing(sunk)
  expect cut_off.g > sinking.g + 20 and sinking.g > sunk.g + 20

  wait(2s)
  look(tab)
  (lingering, never_lit) = (color_of(tab, 320, 130), color_of(tab, 320, 40))
  expect lingering.b > never_lit.b + 40 and not is_glowing(lingering)
  expect is_glowing(color_of(tab, 320, 155)) and not is_glowing(color_of(tab, 320, 142))
}

test "a sheet of swash that's cut off doesn't flare up as it sinks" {
  set_time_limit(6m)
  tab = open_beach()
  wait(35500ms)
  look(tab)
  before = colors_along(tab, 166, 365, 373).sum(color => color.g)

  tab.click("Heap")
  drag(tab, (280, 172), (440, 172))
  wait(200ms)
  look(tab)
  expect colors_along(tab, 166, 365, 373).sum(color => color.g) < before * 11 / 10

  wait(400ms)
  look(tab)
  expect colors_along(tab, 166, 365, 373).sum(color => color.g) < before * 2 / 3
}

test "hatchlings are drawn where they are, stir up light in the sea, and are counted" {
  set_time_limit(6m)
  tab = open_beach()
  wait(24s)
  look(tab)
  turtles = twin_after(24200ms).turtles
  for k in 0..20 {
    expect is_hatchling(color_at(tab, turtles.crawlers[1000 + k * 150].position()))
  }

  near_surface = turtles.swimmers.filter(one => one.depth() < 0.4)[..20]
  wakes = near_surface.map(one => one.position() - one.facing() * 1.5)
  expect wakes.count(point => color_at(tab, point).b > 110) >= 10

  // The page last counted them one tick ago.
  counted = twin_after(24190ms).turtles
  (crossing, home) = (counted.crawlers.size.with_commas(), counted.home.with_commas())
  expect tab.texts(css(".tally")) == ["{crossing} crossing · {home} home"]
}

test "up close, each hatchling has a shell, on the sand and in the sea" {
  set_time_limit(6m)
  tab = open_beach()
  wait(24s)
  for _ in 0..2 { tab.press("+") }
  for _ in 0..10 { tab.press("down") }
  look(tab)

  // The window now has eight pixels for each cell, from this corner.
  corner = vec2(168, 140)
  turtles = twin_after(24200ms).turtles
  crawling = turtles.crawlers.filter(one => one.gait == :crawling).map(one => one.position())
  swimming = turtles.swimmers.filter(one => one.depth() < 0.25).map(one => one.position())
  for places in [crawling, swimming] {
    shown = places.map(place => place - corner).filter(at => 40 < at.x < 110 and 2 < at.y < 54)
    expect shown[..12].all(at => is_shell(color_at(tab, at * 4)))
  }
}

test "while one is followed, hatchlings leave two rows of flipper prints" {
  set_time_limit(6m)
  tab = open_beach()
  tab.click("Follow one")
  wait(4500ms)

  // Prints are pressed by drawing, so there are none where a hatchling walked with that turned off.
  for _ in 0..5 { look(tab) }

  (earlier, later, now) = (twin_after(4700ms), twin_after(5100ms), twin_after(5500ms))
  seen = following_view(5500ms)
  var tracks = 0, on_rows = 0, beside = 0
  for k, one in earlier.turtles.crawlers {
    // This looks only at tracks that are in view, and that no other hatchling is standing on.
    (from, to) = (one.position(), later.turtles.crawlers[k].position())
    (offset, middle) = (from - seen.center, from.mix(to, 0.4))
    is_shown = offset.x.abs() < 28 and offset.y.abs() < 12 and (to - from).length() > 3
    is_covered = now.turtles.crawlers.any(other => (other.position() - middle).length() < 2.5)
    if not is_shown or is_covered { continue }

    way = (to - from).normalize_or_zero()
    tracks += 1
    for aside in [way.perpendicular(), -way.perpendicular()] {
      on_rows += rippling(tab, seen, from + aside * 0.45, way)
      beside += rippling(tab, seen, from + aside * 1.4, way)
    }
  }

  expect tracks >= 2
  expect on_rows > 3 * beside
}

test "README.md's example wakes a nest on a clean beach, and a wave lights its tracks" {
  set_time_limit(6m)
  tab = open_beach()
  wait(2s)
  tab.click("Wild nests")
  tab.click("New beach")
  wait(1s)
  expect tab.texts(css(".hint")) == [poke_hint]

  poke(tab, 224, 90)
  wait(18s)
  tab.click("Call a wave")
  look(tab)
  expect not colors_along(tab, 125, 170, 280).any(is_glowing)
  wait(6s)
  look(tab)
  expect colors_along(tab, 125, 170, 280).any(is_glowing) and is_glowing(color_of(tab, 224, 90))
}

test "a fresh ridge is dark, and pales over the last of its five minutes" {
  set_time_limit(40m)
  tab = open_beach()
  tab.click("Wild nests")
  tab.click("Heap")
  drag(tab, (190, 140), (240, 140))
  wait(240s)
  look(tab)
  damp = paleness(tab, 140, 205, 225)

  wait(27s)
  look(tab)
  drying = paleness(tab, 140, 205, 225)

  wait(34s)
  look(tab)
  expect drying > damp + 5 and paleness(tab, 140, 205, 225) > drying + 5
}

test "in a great wave, a ridge stands gold above its shadow, and a channel and a dune don't" {
  set_time_limit(6m)
  tab = open_beach()
  tab.click("Wild nests")
  drag(tab, (320, 182), (320, 110))
  tab.click("Heap")
  drag(tab, (190, 140), (240, 140))
  drag(tab, (280, 110), (280, 150))
  tab.click("Call a wave")
  wait(6s)
  look(tab)
  expect colors_along(tab, 140, 200, 230).all(is_gold) and is_gold(color_of(tab, 279, 130))
  expect color_of(tab, 215, 134).b + 10 < color_of(tab, 215, 120).b
  expect is_glowing(color_of(tab, 320, 130)) and not colors_along(tab, 130, 310, 330).any(is_gold)
  expect not colors_along(tab, 8, 250, 290).any(is_gold)
}

test "a poke on a clean beach wakes a nest, which swells pale before any hatchling shows" {
  set_time_limit(6m)
  tab = open_beach()
  tab.click("Wild nests")
  wait(1s)
  poke(tab, 343, 73)
  wait(2700ms)
  look(tab)
  expect not colors_along(tab, 69, 320, 370).any(is_gold)
  expect tab.texts(css(".hint")) == [poke_hint]

  wait(500ms)
  look(tab)
  expect colors_along(tab, 69, 339, 351).count(is_gold) >= 5
  expect colors_along(tab, 69, 354, 366).any(color => color.r > color_of(tab, 375, 69).r + 30)
  expect tab.texts(css(".tally")) == ["0 crossing · 0 home"]
  expect tab.texts(css(".hint")) == [usual_hint]

  wait(500ms)
  expect tab.texts(css(".tally")) != ["0 crossing · 0 home"]
}

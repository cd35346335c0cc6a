// Zooming in the page, and following a hatchling.
import test_tabs { css, wait }
import ./helpers {
  controls, is_dark_water, is_halo, is_hatchling, is_sand, look, open_beach, poke, slider,
  usual_hint,
}

with test_tabs

test "following a hatchling brings it close, and names it" {
  set_time_limit(4m)
  tab = open_beach()
  tab.click("Follow one")
  wait(8s)
  look(tab)
  expect tab.texts(css(".hint")) == ["Hatchling 1 is on its way."]

  // The camera trails a little behind it. From afar it would be four pixels long.
  near_middle = List.filled_by(
    20 * 14,
    k => tab.color_at(css("canvas"), F64(400 + k % 20 * 5), F64(224 + k / 20 * 5)),
  )
  expect near_middle.count(is_hatchling) >= 6 and near_middle.any(is_sand)
  expect near_middle.any(is_halo)

  tab.click("Follow one")
  expect tab.is_enabled("Zoom out")
  wait(3s)
  expect tab.is_disabled("Zoom out")
  expect tab.texts(css(".hint")) == [usual_hint]
}

test "in a low window, a followed hatchling rides the backwash above the toolbar" {
  set_time_limit(6m)
  tab = open_beach()
  tab.resize(1280, 350)
  wait(35s)
  tab.click("Follow one")
  wait(7300ms)
  look(tab)
  expect tab.texts(css(".hint")) == ["Hatchling 7,235 is on its way."]

  // Only its ring is so red. That's 64 pixels across, and it has been left as far behind as it may.
  row: F64 = 350 - 110
  ring =
    List.filled_by(480, k => 400 + k).filter(x => tab.color_at(css("canvas"), F64(x), row).r > 150)
  expect 60 < (ring.last() else 0) - (ring.first() else 0) < 70
  expect row + 35 < tab.bounding_box(css(".controls")).y
}

test "a wide, low window shows the sea" {
  set_time_limit(4m)
  tab = open_beach()
  tab.resize(896, 224)
  wait(300ms)
  look(tab)
  expect is_dark_water(tab.color_at(css("canvas"), 200, 215))
}

test "the wheel, a pinch and the keys all zoom" {
  set_time_limit(4m)
  tab = open_beach()
  wait(300ms)
  tab.scroll_by(css("canvas"), 0, -200)
  expect tab.is_enabled("Zoom out")
  tab.press_in("Scoop", "0")
  expect tab.is_disabled("Zoom out")

  tab.finger_down(css("canvas"), 400, 200)
  tab.finger_down(css("canvas"), 450, 200, finger: 2)
  tab.finger_move(css("canvas"), 550, 200, finger: 2)
  expect tab.is_enabled("Zoom out")
}

test "the keys zoom whichever control has the focus, and the slider keeps its arrows" {
  set_time_limit(4m)
  tab = open_beach()
  poke(tab, 343, 73)  // Undo can't have the focus while it's disabled.
  for control in controls {
    tab.press_in(control, "+")
    expect tab.is_enabled("Zoom out")
    tab.press_in(control, "0")
    expect tab.is_disabled("Zoom out")
  }

  tab.press_in(slider, "right")
  expect tab.is_visible("31 s")
}

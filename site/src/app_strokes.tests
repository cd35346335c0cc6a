// Shaping the sand with the pointer, and taking it back.
import test_tabs { css, wait }
import ./helpers {
  color_of, controls, has_pit, look, open_beach, point_at, poke, poke_hint, usual_hint,
}
import ./rules/grid

with test_tabs

test "a poke leaves a pit and a hold with Shift a mound, each lit from the moon's side" {
  set_time_limit(4m)
  tab = open_beach()
  wait(300ms)
  poke(tab, 180, 140)
  tab.key_down("shift")
  point_at(tab, 230, 140)
  tab.pointer_down()
  wait(600ms)
  look(tab)
  expect has_pit(tab, 180, 140)
  expect color_of(tab, 227, 140).r > color_of(tab, 233, 140).r + 30
}

test "with Heap chosen, a poke with Shift scoops, and so wakes a nest" {
  set_time_limit(4m)
  tab = open_beach()
  tab.click("Wild nests")
  tab.click("Heap")
  wait(1s)
  tab.key_down("shift")
  poke(tab, 343, 73)
  tab.key_up("shift")
  wait(2700ms)
  expect tab.texts(css(".hint")) == [poke_hint]
  wait(600ms)
  expect tab.texts(css(".hint")) == [usual_hint]

  wait(27700ms)
  words = tab.texts(css(".tally"))[0].split(' ').list()
  expect words.filter_map(word => word.to_int()).sum() == 300
}

test "a poke that's made before the first frame lands under the pointer" {
  set_time_limit(4m)
  tab = open_beach()
  poke(tab, 180, 140)
  wait(300ms)
  look(tab)
  expect has_pit(tab, 180, 140)
}

test "a poke lands under the pointer after a resize, even if nothing has been drawn since" {
  set_time_limit(4m)
  tab = open_beach()
  tab.resize(500, 700)
  wait(300ms)
  match each("playing", "new beach", "no GPU") {
    "new beach" => tab.click("New beach")
    "no GPU" => tab.lose_gpu(missing_for: 1s)
    else => {}
  }

  tab.resize(2 * grid.columns, 2 * grid.rows)
  poke(tab, 180, 140)
  wait(2500ms)
  look(tab)
  expect has_pit(tab, 180, 140)
}

test "a right click leaves the sand alone, where a left one leaves a pit" {
  set_time_limit(4m)
  tab = open_beach()
  wait(300ms)
  tab.right_click(css("canvas"))
  look(tab)
  expect (color_of(tab, 227, 112).r - color_of(tab, 221, 112).r).abs() < 20

  tab.click(css("canvas"))
  look(tab)
  expect has_pit(tab, 224, 112)
}

test "Undo is disabled at first, after a pinch, a wheel or a tap in the sea, and on a new beach" {
  set_time_limit(4m)
  tab = open_beach()
  expect tab.is_disabled("Undo")
  poke(tab, 224, 190)
  wait(200ms)
  expect tab.is_disabled("Undo")

  tab.scroll_by(css("canvas"), 0, -200)
  tab.finger_down(css("canvas"), 400, 200)
  wait(100ms)
  tab.finger_down(css("canvas"), 450, 200, finger: 2)
  tab.finger_move(css("canvas"), 550, 200, finger: 2)
  tab.finger_up(finger: 2)
  tab.finger_up()
  expect tab.is_disabled("Undo")
  wait(200ms)
  expect tab.is_disabled("Undo")

  poke(tab, 224, 100)
  wait(each(0ms, 200ms))
  expect tab.is_enabled("Undo")
  tab.click("New beach")
  expect tab.is_disabled("Undo")
  wait(400ms)
  expect tab.is_disabled("Undo")
}

test "one press takes back all of a drag round corners, and Undo waits until the finger lifts" {
  set_time_limit(6m)
  tab = open_beach()
  tab.click("Wild nests")
  poke(tab, 180, 140)
  point_at(tab, 200, 150)
  tab.pointer_down()
  for (column, row) in [(200, 120), (220, 120), (220, 150), (240, 150), (240, 130)] {
    expect tab.is_disabled("Undo")
    tab.press("ctrl+z")
    point_at(tab, column, row)
    wait(100ms)
  }

  tab.pointer_up()
  look(tab)
  expect [180, 200, 220, 240].all(column => has_pit(tab, column, 140))

  tab.click("Undo")
  look(tab)
  expect [180, 200, 220, 240].filter(column => has_pit(tab, column, 140)) == [180]

  // The button is disabled while it has the focus, and the keys still work.
  tab.click("Undo")
  expect tab.is_disabled("Undo")
  tab.press("+")
  expect tab.is_enabled("Zoom out")
  tab.press("0")
  poke(tab, 200, 140)
  tab.press("ctrl+z")
  look(tab)
  expect not has_pit(tab, 180, 140) and not has_pit(tab, 200, 140)

  wait(4s)
  expect tab.is_disabled("Undo") and tab.texts(css(".hint")) == [poke_hint]
}

test "Ctrl+Z and Cmd+Z undo whichever control has the focus, and not while Undo is disabled" {
  set_time_limit(4m)
  tab = open_beach()
  keys = each("ctrl+z", "meta+z")
  for control in controls {
    tab.press(keys)
    poke(tab, 343, 73)
    for other in ["z", "ctrl+shift+z"] { tab.press_in(control, other) }
    wait(100ms)
    expect tab.is_enabled("Undo")

    tab.press_in(control, keys)
    wait(100ms)
    expect tab.is_disabled("Undo")
  }
}

test "Undo can be pressed ten times, even between two ticks, and the eleventh tap wakes its nest" {
  set_time_limit(4m)
  tab = open_beach()
  tab.click("Wild nests")
  pause = each(0ms, 100ms)
  for k in 0..11 {
    poke(tab, 60 + 30 * k, 60)
    wait(pause)
  }

  for _ in 0..10 {
    tab.click("Undo")
    wait(pause)
  }

  expect tab.is_disabled("Undo")
  tab.press("ctrl+z")
  wait(60s)
  (crossing, _) = tab.texts(css(".tally"))[0].cut(' ')
  expect tab.texts(css(".tally")) == ["{crossing} crossing · 300 home"]
}

test "Undo is disabled five minutes after the last stroke" {
  set_time_limit(40m)
  tab = open_beach()
  tab.click("Wild nests")
  wait(1s)
  poke(tab, 224, 170)
  wait(299s)
  expect tab.is_enabled("Undo")
  wait(2s)
  expect tab.is_disabled("Undo")
}

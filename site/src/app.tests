// The page's start, its toolbar and its caption.
import shading { vec2 }
import test_tabs { css, open_blank_tab, open_tab, wait }
import ./helpers {
  color_at, controls, is_wood, look, open_beach, poke_hint, slider, twin_after, usual_hint,
}
import ./night/world { World }

with test_tabs

test "without a GPU, the page says what it needs" {
  tab = open_tab("/")
  expect tab.is_visible("A River of Hatchlings") and tab.is_visible("This page needs WebGPU.")
  expect not tab.is_visible("Scoop")
}

test "the night waits while the GPU is lost, and is drawn again when it's back" {
  set_time_limit(4m)
  tab = open_beach()
  wait(4s)
  tab.lose_gpu(missing_for: 3s)
  wait(200ms)
  tally = tab.texts(css(".tally"))
  wait(1s)
  expect tab.texts(css(".tally")) == tally

  wait(4s)
  look(tab)
  trunk = World(1).scenery.limbs[0]
  expect is_wood(color_at(tab, trunk.from.mix(trunk.to, 0.5) + vec2(0, 0.6)))
  expect tab.texts(css(".tally")) != tally
}

test "every control is inside the window, at any width from a small phone's up" {
  set_time_limit(4m)
  tab = open_blank_tab()
  tab.add_gpu()
  tab.add_touch_screen()
  tab.visit("/")
  tab.set_gpu_drawing(false)

  // The last three are the narrowest that have full-sized buttons, Undo among them, and labels.
  for width in List.filled_by(16, k => 320 + 32 * k) + [385, 449, 865] {
    tab.resize(width, 600)
    for control in controls {
      box = tab.bounding_box(control)
      expect box.x >= 0 and box.x + box.width <= F64(width) and box.width >= 24
    }

    expect tab.bounding_box(slider).width >= 48
    (undo, zoom) = (tab.bounding_box("Undo"), tab.bounding_box("Zoom in"))
    expect undo.x + undo.width < zoom.x and undo.y + undo.height <= 600
  }
}

test "the slider brings the wave sooner, and a new beach starts the count again" {
  set_time_limit(4m)
  tab = open_beach()
  tab.type(slider, "10")
  expect tab.is_visible("10 s")
  wait(9s)
  expect tab.is_enabled("Call a wave")
  wait(2s)
  expect tab.is_disabled("Call a wave")

  tab.click("New beach")
  wait(400ms)
  expect tab.texts(css(".tally")) == ["0 crossing · 0 home"]
}

test "a new beach keeps the chosen tool and the slider's lull" {
  set_time_limit(4m)
  tab = open_beach()
  tab.click("Heap")
  tab.type(slider, "10")
  tab.click("New beach")
  wait(9s)
  expect tab.attribute("Heap", "aria-pressed") == "true"
  expect tab.attribute("Scoop", "aria-pressed") == "false"
  expect tab.is_visible("10 s") and tab.is_enabled("Call a wave")
  wait(2s)
  expect tab.is_disabled("Call a wave")
}

test "no control stops the hatching, even if it's used before a beach's first tick" {
  set_time_limit(4m)
  tab = open_beach()
  if each("first beach", "new beach") == "new beach" {
    wait(300ms)
    tab.click("New beach")
  }

  control = each("Call a wave", "Follow one", "Zoom in")
  tab.click(control)
  wait(3s)
  expect tab.is_disabled("Call a wave") == (control == "Call a wave")
  expect tab.texts(css(".tally")) != ["0 crossing · 0 home"]
}

test "with Wild nests off, the beach empties and asks for a poke, and so does a new one" {
  set_time_limit(6m)
  tab = open_beach()
  expect tab.is_checked("Wild nests")
  wait(5s)
  tab.click("Wild nests")
  wait(1s)
  expect tab.texts(css(".hint")) == [usual_hint]

  wait(69s)
  laid = twin_after(100ms).turtles.waiting()
  expect tab.texts(css(".tally")) == ["0 crossing · {laid.with_commas()} home"]
  expect tab.texts(css(".hint")) == [poke_hint]

  tab.click("New beach")
  wait(20s)
  expect not tab.is_checked("Wild nests")
  expect tab.texts(css(".tally")) == ["0 crossing · 0 home"]
  expect tab.texts(css(".hint")) == [poke_hint]

  tab.click("Wild nests")
  expect tab.texts(css(".hint")) == [usual_hint]
  wait(32s)
  expect tab.texts(css(".tally")) != ["0 crossing · 0 home"]
}

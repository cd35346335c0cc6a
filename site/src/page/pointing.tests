// The middle of the beach, at eight pixels to a cell.
fn close_view() -> Viewpoint {
  var seen = Viewpoint()
  seen.resize(vec2(896, 448))
  seen.follow(Motion { x: 448, y: 224, scale: 4 })
  seen
}

fn take_presses(edit hand: Hand, seen: Viewpoint) -> List<Press> {
  hand.take_acts(seen).filter_map(act => if act is :press(press) { some(press) } else { none })
}

// Drags ten cells right and five down, and then hovers on. It returns the presses that it made.
fn drag(button: Int, edit seen: Viewpoint) -> List<Press> {
  var hand = Hand()
  hand.put_down(PointerEvent { x: 448, y: 224, button }, :scoop)
  for k in 1..=4 {
    event = PointerEvent { x: F64(448 + 20 * k), y: F64(224 + 10 * k), button: -1, pressure: 0.5 }
    if hand.slide(event, seen) is some(motion) { seen.follow(motion) }
  }

  hand.lift(PointerEvent { x: 528, y: 264, button }, seen)
  expect hand.slide(PointerEvent { x: 600, y: 300, button: -1 }, seen) is none
  take_presses(edit hand, seen)
}

test "a drag with the right or the middle button pans, and moves no sand" {
  var seen = close_view()
  expect drag(each(2, 1), edit seen).is_empty()
  expect seen.center == vec2(214, 107) and seen.zoom == 4
}

test "a drag with the main button presses once in each cell, and doesn't pan" {
  var seen = close_view()
  presses = drag(0, edit seen)
  expect (presses.sum(press => press.force) - vec2(10, 5).length()).abs() < 0.01
  expect presses.last()?.at == vec2(234, 117)
  expect seen.center == vec2(224, 112)
}

test "only the main button pokes, or digs while it's held" {
  (button, seen) = (each(0, 2), close_view())
  event = PointerEvent { x: 448, y: 224, button }
  var hand = Hand(), dug = 0
  hand.put_down(event, :heap)
  for _ in 0..30 { dug += take_presses(edit hand, seen).size }
  hand.lift(event, seen)
  expect (dug, take_presses(edit hand, seen).size) == (if button == 0 { (4, 4) } else { (0, 0) })
}

test "a stroke ends when its finger lifts, is canceled, or is joined by another" {
  var hand = Hand()
  (seen, moved) = (close_view(), PointerEvent { x: 480, y: 224, touch: true, pressure: 0.5 })
  hand.put_down(PointerEvent { ..moved, x: 448 }, :scoop)
  _ = hand.slide(moved, seen)
  match each("lift", "cancel", "pinch") {
    "lift" => hand.lift(moved, seen)
    "cancel" => hand.cancel(moved)
    else => hand.put_down(PointerEvent { ..moved, x: 600, id: 1 }, :scoop)
  }

  for _ in 0..2 { hand.undo() }
  acts = hand.take_acts(seen)
  expect acts[..4].all(act => act is :press(_)) and acts[4..] == [:lift, :undo]
}

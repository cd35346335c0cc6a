// The page: a canvas that fills the window, with a few words and controls over it.
import browser
import extra/gestures { Motion }
import extra/zoomable/buttons { Buttons }
import widgets/shortcuts
import ./page/hands
import ./page/session
import ./page/toolbar { Toolbar }
import ./page/viewpoint { closest_zoom }

live window_size = hands.seen.window.to_f64()

// The keys work even while a control has the focus.
fn press_key(event: KeyEvent) {
  if shortcuts.keys_of(event) == "mod+z" {
    event.prevent_default()
    return hands.undo()
  }

  motion = gestures.key(KeyEvent { ..event, target_is_self: true }, @window_size.x, @window_size.y)
    else return
  event.prevent_default()
  hands.move_view(motion)
}

view Page() {
  <main class="dark" on.keydown={press_key(event)}>
    <canvas
      role="img"
      aria-label="A moonlit beach, where thousands of baby turtles pour down to a glowing sea."
      on.mount={session.show_on(element)}
      on.pointerdown={hands.put_down(event)}
      on.pointermove={hands.slide(event)}
      on.pointerup={hands.lift(event)}
      on.pointercancel={hands.cancel(event)}
      on.wheel.prevent={hands.move_view(gestures.wheel(event, always_zooms: true))}
      on.contextmenu={event.prevent_default()}
    ></canvas>
    <header>
      <h1>"A River of Hatchlings"</h1>
      if session.has_gpu == false {
        <p role="alert">"This page needs WebGPU."</p>
      } else {
        <Caption/>
      }
    </header>
    if session.has_gpu != false {
      <Toolbar/>
      <ZoomButtons/>
    }
  </main>
}

view Caption() {
  (crossing, home) = (session.tally.crossing.with_commas(), session.tally.home.with_commas())

  <p class="tally">"{crossing} crossing · {home} home"</p>
  <p class="hint">
    match session.followed {
      _ if session.tally.is_empty and not session.has_wild_nests => "Poke the sand to wake a nest."
      none => "Drag to shape the sand. Scroll or pinch to look closer."
      some(one) if one.is_home => "Hatchling {one.number.with_commas()} is home."
      some(one) => "Hatchling {one.number.with_commas()} is on its way."
    }
  </p>
}

view ZoomButtons() {
  live middle = @window_size / 2

  <div class="zoom">
    <Buttons
      can_zoom_in={hands.seen.zoom < closest_zoom}
      can_zoom_out={hands.seen.zoom > 1}
      on.zoom={hands.move_view(Motion { x: @middle.x, y: @middle.y, scale: value })}
    />
  </div>
}

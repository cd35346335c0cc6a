// The page: it steps the world 60 times a second, and draws it on each frame.
import browser
import gpu
import graphics
import shading { Camera2d, vec2 }
import ./night/tide { ticks_per_second }
import ./night/world { World }
import ./picture/painter
import ./rules/grid

const tick_ms = 1000.0 / F64(ticks_per_second)

var screen: HTMLCanvasElement? = none
var has_gpu: Bool? = none

// A browser may take its GPU away, as after a long sleep, and then have none for a while.
task find_gpu {
  loop {
    @has_gpu = await gpu.start()
    if @has_gpu == true {
      await gpu.lost()
      @has_gpu = none
    }

    await sleep(2s)
  }
}

task play {
  run while @screen is some(canvas)

  var night = World(1)
  var last_frame = await Window.next_frame(), unspent_ms = tick_ms / 4
  loop {
    now = await Window.next_frame()

    // A hidden tab gets no frames, so the time to catch up on is limited.
    unspent_ms = min(unspent_ms + now - last_frame, 6.25 * tick_ms)
    last_frame = now
    if @has_gpu != true { continue }
    while unspent_ms >= tick_ms {
      night.step()
      unspent_ms -= tick_ms
    }

    graphics.resize_to_display(canvas, most_pixels: 2_600_000)
    shape = vec2(F32(canvas.width), F32(canvas.height))
    size = shape * min(grid.size.x / shape.x, grid.size.y / shape.y)
    painter.draw(night, Camera2d { top_left: (grid.size - size) / 2, size }, canvas)
  }
}

view Page() {
  <main>
    <canvas
      role="img"
      aria-label="A moonlit beach, where thousands of baby turtles pour down to a glowing sea."
      on.mount={@screen = element}
    ></canvas>
    if @has_gpu == false { <p>"This page needs WebGPU."</p> }
  </main>
}

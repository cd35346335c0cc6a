// Runs the night: it steps the world 60 times a second, and draws it on each frame.
import browser
import gpu
import graphics
import shading { vec2 }
import ../night/tide { Lull, ticks_per_second }
import ../night/world { World }
import ../picture/painter { Painter }
import ./companion { Companion }
import ./hands

const tick_ms = 1000.0 / F64(ticks_per_second)

// A hidden tab gets no frames, and a slow one gets few, so the time to catch up on is limited.
const longest_frame_ms = 6.5 * tick_ms

pub data Tally { crossing: Int = 0, home: Int = 0, is_calm: Bool = true, is_empty: Bool = true }

pub var has_gpu: Bool? = none
pub var tally = Tally {}
pub var followed: Companion? = none
pub var lull: Lull = tide.usual_lull
pub var has_wild_nests = true

var screen: HTMLCanvasElement? = none
var is_gpu_new = false
var seed = 1
var is_wave_called = false

pub fn show_on(canvas: HTMLCanvasElement) { @screen = canvas }
pub fn set_lull(seconds: Lull) { @lull = seconds }
pub fn toggle_wild_nests() { @has_wild_nests = not @has_wild_nests }
pub fn call_wave() { @is_wave_called = true }

pub fn find_another_beach() {
  @seed += 1 + Random.below(1_000_000)
  hands.leave_beach()
}

// A browser may take its GPU away, as after a long sleep, and then have none for a while.
task find_gpu {
  loop {
    @has_gpu = await gpu.start()
    if @has_gpu == true {
      @is_gpu_new = true
      await gpu.lost()
      @has_gpu = none
    }

    await sleep(2s)
  }
}

// The world is kept on the CPU, so it just waits while there's no GPU.
task play {
  run while @screen is some(canvas)
  restart on @seed

  var night = World(@seed), artist: Painter? = none
  var last_frame = await Window.next_frame(), unspent_ms = tick_ms / 4
  loop {
    now = await Window.next_frame()
    unspent_ms = min(unspent_ms + now - last_frame, longest_frame_ms)
    last_frame = now

    // A fast screen has frames between ticks, when there's nothing new to draw.
    if @has_gpu != true or unspent_ms < tick_ms { continue }
    hands.resize(vec2(F32(canvas.client_width), F32(canvas.client_height)))
    while unspent_ms >= tick_ms {
      apply_controls(edit night)
      night.step()

      // A wave is called after the tick, since a calm needs its first one to lay its eggs.
      if replace(edit @is_wave_called, false) { night.call_wave() }
      watch(night)
      unspent_ms -= tick_ms
    }

    graphics.resize_to_display(canvas, most_pixels: 2_600_000)
    if replace(edit @is_gpu_new, false) or artist is none { artist = Painter(night.scenery) }
    if artist is some(ready) {
      ready.draw(night, hands.seen.camera(), @followed?.at, canvas)
    }
  }
}

fn apply_controls(edit night: World) {
  night.nesting_width = hands.seen.widest().x
  night.has_wild_nests = @has_wild_nests
  night.set_lull(@lull)
  for act in hands.take_acts() {
    match act {
      :press(press) => night.touch(press)
      :lift => night.lift()
      :undo => night.undo()
    }
  }
}

fn watch(night: World) {
  turtles = night.turtles
  @followed = if hands.gaze == :following { companion.find(@followed, turtles) } else { none }
  hands.glide(@followed?.at, 1.0 / ticks_per_second)
  hands.set_strokes(night.strokes.ended_count())

  // Numbers that changed on every frame couldn't be read.
  if night.ticks % 10 == 1 {
    @tally = Tally {
      crossing: turtles.crawlers.size,
      home: turtles.home,
      is_calm: night.tide.is_calm(),
      is_empty: turtles.waiting() == 0,
    }
  }
}

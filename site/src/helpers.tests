// The tools that the page's tests share. Places are a column and a row of the beach.
import shading { Vec2 }
import test_tabs { BrowserTab, TestColor, css, open_blank_tab, wait }
import ./night/world { World }
import ./rules/grid

// ## The page

pub const usual_hint = "Drag to shape the sand. Scroll or pinch to look closer."
pub const poke_hint = "Poke the sand to wake a nest."
pub const slider = "Seconds between great waves"

pub const controls: [Str; _] = [
  "Scoop",
  "Heap",
  "Undo",
  "Follow one",
  "Call a wave",
  slider,
  "Wild nests",
  "New beach",
]

// The window has two pixels for each cell of the beach. Drawing in software is slow, so it's off
// except in `look`.
pub fn open_beach() -> BrowserTab {
  tab = open_blank_tab()
  tab.add_gpu()
  tab.resize(2 * grid.columns, 2 * grid.rows)
  tab.visit("/")
  tab.set_frame_rate(10)
  tab.set_gpu_drawing(false)
  tab
}

// The page's first world as it should be after this long.
pub fn twin_after(time: Duration) -> World {
  var twin = World(1)
  for _ in 0..time.ms() * 6 / 100 { twin.step() }
  twin
}

// ## The pointer

pub fn point_at(tab: BrowserTab, column: Int, row: Int) {
  tab.point_at(css("canvas"), F64(2 * column), F64(2 * row))
}

pub fn drag(tab: BrowserTab, from: (Int, Int), to: (Int, Int)) {
  point_at(tab, from.0, from.1)
  tab.pointer_down()
  point_at(tab, to.0, to.1)
  tab.pointer_up()
}

pub fn poke(tab: BrowserTab, column: Int, row: Int) { drag(tab, (column, row), (column, row)) }

// ## The picture

pub fn look(tab: BrowserTab) {
  tab.set_gpu_drawing(true)
  wait(200ms)
  tab.set_gpu_drawing(false)
}

pub fn color_of(tab: BrowserTab, column: Int, row: Int) -> TestColor {
  tab.color_at(css("canvas"), F64(2 * column + 1), F64(2 * row + 1))
}

pub fn color_at(tab: BrowserTab, point: Vec2) -> TestColor {
  tab.color_at(css("canvas"), F64(2 * point.x), F64(2 * point.y))
}

pub fn colors_along(tab: BrowserTab, row: Int, from: Int, to: Int) -> List<TestColor> {
  List.filled_by(to - from, k => color_of(tab, from + k, row))
}

pub fn has_pit(tab: BrowserTab, column: Int, row: Int) -> Bool {
  color_of(tab, column - 3, row).r + 30 < color_of(tab, column + 3, row).r
}

pub fn is_sand(color: TestColor) -> Bool { 70 < color.r < 180 and (color.b - color.r).abs() < 40 }
pub fn is_dark_water(color: TestColor) -> Bool { color.b > 2 * color.r and color.b < 110 }
pub fn is_glowing(color: TestColor) -> Bool { color.b > 170 and color.b > color.r + 90 }
pub fn is_hatchling(color: TestColor) -> Bool { color.r < 70 and color.b < 70 }
pub fn is_grass(color: TestColor) -> Bool { color.g > color.r + 5 and color.g + 8 > color.b }
pub fn is_wood(color: TestColor) -> Bool { color.r * 10 > color.b * 11 }
pub fn is_halo(color: TestColor) -> Bool { color.r > 130 and color.r > color.b + 45 }
pub fn is_moon(color: TestColor) -> Bool { color.r > 220 and color.r > color.b }
pub fn is_gold(color: TestColor) -> Bool { color.r > 120 and color.r > color.b }

// The top of a shell is darker than sand or a wake, but catches more light than a shadow does.
pub fn is_shell(color: TestColor) -> Bool { color.r >= 15 and color.b < 90 }

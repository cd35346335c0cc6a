import shading { vec2 }
import ../rules/beaches { at, sand_of, straight_coast }
import ./helpers { fingertip }
import ./world { World }

const no_channels = Channels()

fn drag_along(row: Int, tool: Tool) -> Sand {
  land = straight_coast((_, _) => false)
  var beach = Sand.flat()
  for column in 100..140 {
    Press { tool, at: vec2(F32(column), F32(row) + 0.5), radius: 4 }.apply(
      edit beach,
      no_channels,
      land,
    )
  }

  beach
}

test "a scoop leaves a channel that water can run along, between two banks" {
  beach = drag_along(50, :scoop)
  for column in 100..140 { expect beach.heights[at(column, 50)] < groove_level }
  expect beach.heights[at(120, 45)] > 4300 and beach.heights[at(120, 55)] > 4300
  expect beach.heights[at(120, 60)] == sand.level
}

test "a heap leaves a ridge that's higher than any wave, even at the waterline" {
  row = each(50, 95, 96, 97, 98, 99)
  beach = drag_along(row, :heap)
  for column in 102..138 { expect beach.heights[at(column, row)] > water.highest_level }
}

test "a press anywhere leaves the sea floor and the driftwood alone" (tool: Tool, x: i16, y: i8) {
  land = straight_coast((column, _) => column == 3)
  var beach = Sand.flat()
  Press { tool, at: vec2(F32(x), F32(y)), radius: 4 }.apply(edit beach, no_channels, land)
  for row in 0..100 { expect beach.heights[at(3, row)] == sand.level }
  expect beach.heights[at(0, 100)..].all(height => height == sand.level)
}

test "a heap digs no moat on its landward side" {
  expect drag_along(50, :heap).heights[..at(0, 47)].all(height => height >= sand.level)
}

test "a press of any size or force, even one that's no number, leaves the sea floor alone" {
  odd = each(F32(0), -1, 1e30, F32(0) / 0)
  land = straight_coast((_, _) => false)
  var beach = Sand.flat()
  for tool in Tool.all {
    usual = Press { tool, at: vec2(20, 99), radius: 4 }
    Press { ..usual, at: vec2(odd, odd) }.apply(edit beach, no_channels, land)
    Press { ..usual, radius: odd }.apply(edit beach, no_channels, land)
    Press { ..usual, force: odd }.apply(edit beach, no_channels, land)
  }

  expect beach.heights[at(0, 100)..].all(height => height == sand.level)
}

test "a press does its whole job, whatever lies around it, and a scoop fills no groove" (
  tool: Tool,
  width: u8,
  closeness: u8,
) {
  set_time_limit(120s)
  around = each(0, 3000, 3880, sand.level, sand.max_height)
  before = sand_of((column, row) => {
    distance = vec2(F32(column - 200), F32(row - 50)).length()
    if 2 < distance < F32(width) / 6 { around } else { sand.level }
  })

  var beach = copy before
  press = Press { tool, at: vec2(200.5, 50.5), radius: 4.5 - F32(closeness) / 119 }
  press.apply(edit beach, no_channels, straight_coast((_, _) => false))
  expect beach.heights[at(200, 50)] == (if tool == :scoop { 3700 } else { 4900 })
  for cell, height in before.heights {
    if tool == :scoop and height < groove_level { expect beach.heights[cell] <= height }
  }
}

test "a fingertip is a disc of open beach without its ring, however lightly it's pressed" {
  land = straight_coast((column, _) => column == 22)
  (tool, force) = (each(Tool.scoop, Tool.heap), each(F32(1), 0))
  under = Press { tool, at: vec2(20.5, 98.5), radius: 2.1, force }.fingertip(land)
  expect under
    == [
      (20, 96), (19, 97), (20, 97), (21, 97), (18, 98), (19, 98), (20, 98), (21, 98), (19, 99),
      (20, 99), (21, 99),
    ].map(((column, row)) => at(column, row))
}

test "a mound that's heaped in a hollow can be scooped away again" {
  var world = World(1)
  at = vec2(240, 74)
  for _ in 0..4 { world.touch(Press { tool: :heap, at, radius: fingertip }) }
  expect world.beach.heights[grid.cell_at(at)] > water.highest_level

  for _ in 0..10 { world.touch(Press { tool: :scoop, at, radius: fingertip }) }
  expect world.beach.heights[grid.cell_at(at)] < groove_level
}

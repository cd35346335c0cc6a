import random
import shading { vec2 }
import ./finger { Tool }
import ./helpers { drag, narrow_world, run, run_without_tide, world_with_one_nest }

// A press somewhere on every tick, and now and then one of the other deeds.
fn mischief(tick: Size) -> List<Deed> {
  var rng = random.new(tick)
  at = vec2(F32(rng.between(-5, 453)), F32(rng.between(-5, 229)))
  other: Deed = match rng.below(1500) {
    0 => :call_wave
    1..=3 => :set_lull(rng.between(10, 60))
    4..=5 => :set_wild_nests(rng.chance(0.5))
    else => :resize(F32(rng.below(200)))
  }

  [:touch(Press { tool: Tool.all[tick % 2], at, radius: 4.5 }), other]
}

test "with a press on every tick, eggs hatch within a minute and are home within another" {
  set_time_limit(6m)
  var night = World(3)
  deeds = List.filled_by(7200, mischief)
  night.step()
  laid = night.turtles.waiting()
  expect laid > 2000

  play(edit night, 3600, deeds)
  hatched = night.turtles.hatched
  expect hatched >= laid and night.turtles.nests.all(nest => nest.age < 2500)

  play(edit night, 3600, deeds[3600..])
  expect night.turtles.home >= hatched
  expect night.turtles.crawlers.all(one => one.number > hatched)
}

test "hatchlings get home in two minutes, though ridges keep being heaped and taken back" {
  set_time_limit(6m)
  var night = World(3)
  night.nesting_width = 200
  deeds = List<List<Deed>>.filled_by(7200, tick => match tick % 200 {
    0..=99 => [:touch(Press { tool: :heap, at: vec2(F32(175 + tick % 100), 130), radius: 4.5 })]
    100 => [:lift]
    199 => [:undo]
    else => []
  })

  play(edit night, 1200, deeds)
  hatched = night.turtles.hatched
  play(edit night, 6000, deeds[1200..])
  expect hatched > 2000 and night.turtles.crawlers.all(one => one.number > hatched)
}

test "every hatchling gets past a trench and a wall that cross the whole beach" {
  set_time_limit(120s)
  var world = world_with_one_nest()
  for _ in 0..3 {
    drag(edit world, :scoop, vec2(0, 138), vec2(448, 138), radius: 4)
  }

  for _ in 0..3 {
    drag(edit world, :heap, vec2(0, 150), vec2(448, 150), radius: 4)
  }

  // The trench wakes a nest of its own. Each hatchling has two minutes from when it hatches.
  var hatched_by = List<Int>()
  while world.turtles.home < 600 {
    run_without_tide(edit world, 1)
    hatched_by.push(world.turtles.hatched)
    if hatched_by.size == 12 { expect world.turtles.home == 0 }
    if hatched_by.size >= 120 {
      expect world.turtles.crawlers.all(one => one.number > hatched_by[hatched_by.size - 120])
    }
  }

  expect world.turtles.waiting() == 0
}

test "on another beach, all of the first hatching gets home despite wild meddling" {
  set_time_limit(4m)
  var world = narrow_world(seed: 7), rng = random.new(7)
  for second in 0..30 {
    from = vec2(F32(rng.between(-20, 468)), F32(rng.between(-20, 244)))
    drag(edit world, Tool.all[second % 2], from, vec2(224, F32(rng.below(224))), radius: 4)
    if second == 20 { world.call_wave() }
    run(edit world, seconds: 1)
  }

  // No breeze takes these walls down, so it may need all of the two minutes.
  first_hatching = world.turtles.hatched
  run(edit world, seconds: 90)
  expect world.turtles.crawlers.all(crawler => crawler.number > first_hatching)
}

import ./maps { Handiwork, Relief, Wetness }

fn brightness(now: Scene, ground: Relief, dampness: F32) -> F32 {
  wet = Wetness { cover: 0, front: 0, soaked: 0, afterglow: 0, sunk: 0 }
  worked = Handiwork { dampness, ridge: saturate(ground.height), lee: 0 }
  shade = color(now, Spot { point: vec2(200, 100), offshore: -70, ground, wet, worked })
  shade.r + shade.g + shade.b
}

test "a damp channel or ridge is darker than a dry one, from afar and close by, wave or no wave" {
  now = Scene { pixel: each(F32(0.5), 0.04), time: 0, plankton: each(F32(0), 1), breaker: -190 }
  (height, slope) = (each(F32(-1.2), 3), vec2(each(F32(-0.6), 0, 0.6), 0))
  ground = Relief { height, slope, moon: 1 }
  expect brightness(now, ground, 1) < 0.7 * brightness(now, ground, 0)
}

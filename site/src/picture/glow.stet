// How brightly the plankton shine on the beach: in a flooded groove, and after it has drained.
import shading { abs, mix, noise, sin, smoothstep, vec2 }
import ../night/bearings { moon_column }
import ./maps { Spot }
import ./scene { Scene }

// The deeper a groove is, the brighter it shines, and pulses run up the tree from the sea.
pub fn in_groove(now: Scene, spot: Spot) -> F32 {
  depth = smoothstep(0, -0.9, spot.ground.height)
  from_root = (spot.point - vec2(moon_column, 190)).length()
  pulse = 0.9 + 0.25 * sin(from_root * 0.09 - now.time * 2.6)

  // Bright threads follow the contours of the groove, and so run the way that it does.
  swirl = noise(spot.point.rotate(vec2(0.98, 0.2)) * vec2(0.42, 0.14) + vec2(0, now.time * 1.1))
  threads = (1 - abs(sin(spot.ground.height * 3 + swirl * 4.5))).powi(2)
  specks = now.specks(spot.point + vec2(swirl, now.time * 2), 0.8, 6)
  steady = (0.45 + depth * (0.27 + threads * 1.1)) * pulse + specks * 2.2

  // Under the swash only the grooves shine, so the tree has roots.
  shown = mix(depth * smoothstep(12, -4, spot.offshore), 1, smoothstep(-8, -22, spot.offshore))
  (steady + spot.wet.front * 2) * shown * mix(0.5, 1, now.plankton)
}

// Stranded plankton lie in grains, and thinly where the swash has spread them. They're outshone by
// a great wave, so that the new tree stands out from the ghost of the last.
pub fn left_behind(now: Scene, spot: Spot) -> F32 {
  low = smoothstep(0.1, -0.6, spot.ground.height)
  thickness = mix(0.13, 0.8, max(low, smoothstep(-10, -26, spot.offshore) * 0.75))
  mottle = 0.55 + 0.9 * noise(spot.point.rotate(vec2(0.9, 0.7)) + now.time * 0.3)
  specks = now.specks(spot.point, 1.2, 1.6) + now.specks(spot.point, 0.31, 2.2) * 0.6
  strength = spot.wet.afterglow * (1 - 0.7 * now.plankton)
  strength * (thickness * mottle + specks * (1.4 + thickness * 3))
}

fn dampness_across(ticks_left: Dampness) -> List<F32> {
  cells =
    List<Dampness>.filled_by(cell_count, cell => if cell % columns < 50 { ticks_left } else { 0 })
  List.filled_by(4, k => dampness_around(cells, vec2(48.5 + F32(k), 9.5)))
}

test "damp sand has a soft edge, and pales only over its last minute" {
  expect dampness_across(18_000) == [1, 6.0 / 9, 3.0 / 9, 0]
  expect dampness_across(3600) == dampness_across(18_000)
  expect dampness_across(1800)[0] == 0.5 and dampness_across(0)[0] == 0
}

test "sand dries five minutes after its last touch" {
  var damp = Damp()
  damp.dampen([7, 8])
  for _ in 0..60 { damp.step() }
  damp.dampen([8])
  for _ in 0..299 * 60 - 1 { damp.step() }
  expect not damp.has(6) and damp.has(7)

  damp.step()
  expect not damp.has(7)

  for _ in 0..59 { damp.step() }
  expect damp.has(8)

  damp.step()
  expect not damp.has(8)
}

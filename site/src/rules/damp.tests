fn pass(edit damp: Damp, ticks: Int) {
  for _ in 0..ticks { expect damp.step() == [] }
}

test "sand dries five minutes after its last touch" {
  var damp = Damp()
  damp.dampen([7, 8])
  pass(edit damp, 60)
  damp.dampen([8])
  pass(edit damp, 299 * 60 - 1)
  expect not damp.has(6) and damp.has(7)
  expect damp.step() == [7] and not damp.has(7)

  pass(edit damp, 59)
  expect damp.has(8)
  expect damp.step() == [8] and not damp.has(8)
}

test "a jump ahead leaves sand as damp as ticking does" {
  var damp = Damp()
  damp.dampen([7])
  pass(edit damp, 60)
  damp.dampen([8])
  later = damp.after(90).to_damp()
  expect damp.after(drying_ticks - 1).to_damp().ticks_left[6..=8] == [0, 0, 1]

  pass(edit damp, 90)
  expect later == damp
}

test "a hold runs out after a second, however many lines keep coming, and another can follow" {
  start = Clock.monotonic()
  var hold = Hold()
  for ms in 0..1000 { hold.begin(start + 1ms * ms) }
  expect hold.deadline(start + 999ms) == start + 1s
  expect hold.deadline(start + 1s) is none

  hold.begin(start + 1s)
  expect hold.deadline(start + 1s) == start + 2s
  hold.end()
  expect hold.deadline(start + 1s) is none
}

test "a spell runs out after a second, however many lines keep coming, and another can follow" {
  start = Clock.monotonic()
  first = Spell { deadline: start + 1s }
  var spells = Spells {}
  for ms in 0..1000 { spells.begin(start + 1ms * ms) }
  expect spells.current(start + 999ms) == first and not spells.is_over(first, start + 999ms)
  expect spells.current(start + 1s) is none

  spells.begin(start + 1s)
  expect spells.current(start + 1s) == Spell { deadline: start + 2s }
  expect spells.is_over(first, start + 1s)
  spells.end()
  expect spells.current(start + 1s) is none
}

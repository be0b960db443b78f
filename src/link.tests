const damping = Damping { wobble: 10 }

test "the working capacity falls at once, and only jumps as far as it has to" {
  var link = Link(damping, 1100)
  for (stated, working) in [(1222, 1100), (1223, 1101), (1080, 1080), (0, 0), (2001, 1801)] {
    link = link.restated(stated)
    expect (link.stated, link.working) == (stated, working)
  }
}

test "with no wobble, the working capacity is the stated one" (
  first: BitsPerSecond,
  second: BitsPerSecond,
) {
  expect Link(Damping {}, first).restated(second).working == second
}

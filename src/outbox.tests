const sensors: Catalog = catalog.parse("depth 100\ntemp 100") catch _ { panic("a bad catalog") }

test "only the latest of a run of intervals is sent, and never after a later line" {
  var outbox = Outbox()
  for interval in 1..=100_000 { outbox.add_status(0, :active(interval), sensors) }
  outbox.add_line(Frozen.of("reading depth 0 1\n"), sensors)
  outbox.add_status(0, :active(5), sensors)
  expect outbox.take_text(sensors) == "active depth 100000\nreading depth 0 1\nactive depth 5\n"
  expect not outbox.has_news()
}

test "a suspension is neither dropped nor overtaken by an older interval" {
  var outbox = Outbox()
  for id in [0, 1] {
    outbox.add_status(id, :active(5), sensors)
    outbox.add_status(id, :suspended(:no_room), sensors)
  }

  outbox.add_status(1, :active(7), sensors)
  expect outbox.take_text(sensors)
    == "suspended depth no-room\nsuspended temp no-room\nactive temp 7\n"
}

test "nothing follows a line that didn't fit" {
  var outbox = Outbox()
  first = "x".repeat(max_size - 10)
  for line in [first, "a line that's too long", "short"] {
    outbox.add_line(Frozen.of(line), sensors)
  }

  outbox.add_status(0, :active(5), sensors)
  expect outbox.take_text(sensors) == first
  expect outbox.has_overflowed
}

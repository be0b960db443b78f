const sensors: Catalog = catalog.parse("depth 100\ntemp 100") catch _ { panic("a bad catalog") }

test "only the latest of a run of intervals is sent, and never after a later line" {
  var outbox = Outbox()
  for interval in 1..=100_000 { outbox.add_status(0, :active(interval), sensors) }
  outbox.add_line(Frozen.of("reading depth 0 1\n"), sensors)
  outbox.add_status(0, :active(5), sensors)
  expect outbox.take_text(sensors) == "active depth 100000\nreading depth 0 1\nactive depth 5\n"
  expect not outbox.has_news()
}

test "a suspension is neither dropped nor overtaken by an older interval" {
  var outbox = Outbox()
  for id in [0, 1] {
    outbox.add_status(id, :active(5), sensors)
    outbox.add_status(id, :suspended(:no_room), sensors)
  }

  outbox.add_status(1, :active(7), sensors)
  expect outbox.take_text(sensors)
    == "suspended depth no-room\nsuspended temp no-room\nactive temp 7\n"
}

test "nothing follows a line that didn't fit" {
  var outbox = Outbox()
  first = "x".repeat(max_size - 10)
  for line in [first, "a line that's too long", "short"] {
    outbox.add_line(Frozen.of(line), sensors)
  }

  outbox.add_status(0, :active(5), sensors)
  expect outbox.take_text(sensors) == first
  expect outbox.has_overflowed
}

type SensorId = Int where 0 <= it <= 1
type Event = status(SensorId, Status) | line | read

test "however late a scientist reads, they get every suspension, and no outdated status" (
  events: List<Event>,
) {
  var outbox = Outbox(), added = "", sent = ""
  for number, event in events {
    match event {
      :status(id, status) => {
        outbox.add_status(id, status, sensors)
        added.add(protocol.status_line(id, status, sensors))
      }
      :line => {
        outbox.add_line(Frozen.of("line {number}\n"), sensors)
        added.add("line {number}\n")
      }
      :read => {
        has_news = outbox.has_news()
        text = outbox.take_text(sensors)
        expect has_news == not text.is_empty()
        sent.add(text)
        expect what_matters(sent) == what_matters(added)
      }
    }
  }

  expect what_matters(sent + outbox.take_text(sensors)) == what_matters(added)
}

// Each suspension, and the statuses that a reader would believe at each other line and at the end.
fn what_matters(text: Str) -> List<Text> {
  var facts = List<Text>(), depth = "", temp = ""
  for line in text.lines() + ["line at the end"] {
    if line.starts_with("suspended") { facts.push(line) }
    if line.contains("depth") { depth = line }
    if line.contains("temp") { temp = line }
    if line.starts_with("line") { facts.push("{line}: {depth}, {temp}") }
  }

  facts
}

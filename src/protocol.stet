// The lines that cross the wire, which README.md describes.
import ./catalog { Catalog, MeasurementId }
import ./link { Link }
import ./plan { BitsPerSecond, Interval }
import ./planner { Importance, Request }
import ./schedule { Schedule, Status }
import ./thinning { Timestamp }

// The longest line that a client may send, without its ending. The broker's own can be longer.
pub const max_line_size = 4096

// What a refusal does to the connection. Only one that closes it is logged, and `closes_with_quote`
// also has the log quote the last line that was read whole.
pub type Effect = stays_open | closes | closes_with_quote

// Each error that a client can be sent. A line that isn't a command closes the connection, since
// the client may be speaking some other protocol.
pub table Refusal        | effect: Effect {
  unknown_measurement    | :stays_open
  bad_interval           | :stays_open
  bad_importance         | :stays_open
  bad_timestamp          | :stays_open
  not_subscribed         | :stays_open
  too_many_subscriptions | :stays_open
  bad_line               | :closes_with_quote
  bad_token              | :closes_with_quote
  try_later              | :closes_with_quote
  bad_capacity           | :closes_with_quote
  line_too_long          | :closes
  replaced               | :closes
  full                   | :closes
  idle                   | :closes
  too_slow               | :closes
}

pub fn Refusal.code(self) -> Text { @name.replace("_", "-") }

pub fn error_line(refusal: Refusal) -> Text { "error {refusal.code()}\n" }

// Only printable ASCII and tabs are allowed, so that nothing that's passed on can hold a line break
// or drive a terminal.
pub fn split(line: [u8]) -> List<Text> {
  if not line.all(byte => byte is ' '..='~' | '\t') { fail Refusal.bad_line }
  line.words().map(word => word.utf8_lossy())
}

pub type ScientistCommand = list | link | subscribe(Request) | unsubscribe(MeasurementId)

pub fn parse_scientist_command(words: [Text], catalog: Catalog) -> ScientistCommand {
  match words {
    ["list"] => :list
    ["link"] => :link
    ["subscribe", name, desired, slowest] =>
      :subscribe(parse_request(parse_name(name, catalog), desired, slowest, "normal"))
    ["subscribe", name, desired, slowest, importance] =>
      :subscribe(parse_request(parse_name(name, catalog), desired, slowest, importance))
    ["unsubscribe", name] => :unsubscribe(parse_name(name, catalog))
    else => fail Refusal.bad_line
  }
}

fn parse_name(word: Str, catalog: Catalog) -> MeasurementId {
  catalog.find(word) else fail Refusal.unknown_measurement
}

fn parse_request(
  measurement: MeasurementId,
  desired_word: Str,
  slowest_word: Str,
  importance_word: Str,
) -> Request {
  desired = parse_interval(desired_word)
  slowest = parse_interval(slowest_word)
  if desired > slowest { fail Refusal.bad_interval }
  importance = Importance.from_name(importance_word) else fail Refusal.bad_importance
  Request { measurement, desired, slowest, importance }
}

fn parse_interval(word: Str) -> Interval {
  number = word.parse_digits(10) else fail Refusal.bad_interval
  Interval.of(number) else fail Refusal.bad_interval
}

pub data Reading { measurement: MeasurementId, taken: Timestamp, value: Text }
pub type GatewayCommand = capacity(BitsPerSecond) | reading(Reading)

pub fn parse_gateway_command(words: [Text], catalog: Catalog) -> GatewayCommand {
  match words {
    ["capacity", capacity] => :capacity(parse_capacity(capacity))
    ["reading", name, taken, value] => :reading(Reading {
      measurement: parse_name(name, catalog),
      taken: parse_timestamp(taken),
      value,
    })
    else => fail Refusal.bad_line
  }
}

pub fn parse_capacity(word: Str) -> BitsPerSecond {
  number = word.parse_digits(10) else fail Refusal.bad_capacity
  BitsPerSecond.of(number) else fail Refusal.bad_capacity
}

fn parse_timestamp(word: Str) -> Timestamp {
  number = word.parse_digits(10) else fail Refusal.bad_timestamp
  Timestamp.of(number) else fail Refusal.bad_timestamp
}

pub fn catalog_line(catalog: Catalog) -> Text {
  claim result.size <= 39_012 + 1  // README.md gives this limit, which leaves out the newline.

  var line = "measurements"
  for id, measurement in catalog.measurements {
    invariant line.size <= 12 + id * 39

    line.add(" {measurement.name}={measurement.bits}")
  }

  line + "\n"
}

pub fn link_line(link: Link?, now: MonotonicTime) -> Text {
  up = link else return "link down\n"
  wait = up.time_to_settle(now) else 0s
  "link {up.stated} {up.working} {wait.round_up(1s).seconds()}\n"
}

pub fn status_line(id: MeasurementId, status: Status, catalog: Catalog) -> Text {
  name = catalog.measurements[id].name
  match status {
    :active(interval) => "active {name} {interval}\n"
    :suspended(:no_link) => "suspended {name} no-link\n"
    :suspended(:no_room) => "suspended {name} no-room\n"
  }
}

pub fn reading_line(reading: Reading, catalog: Catalog) -> Text {
  "reading {catalog.measurements[reading.measurement].name} {reading.taken} {reading.value}\n"
}

// A plan names the stated capacity, and not the working one, so that the gateway can ignore a plan
// that crossed with a newer capacity.
pub fn plan_line(schedule: Schedule) -> Text {
  claim result.size <= 42_015 + 1  // README.md gives this limit, which leaves out the newline.

  var line = "plan {schedule.link?.stated else panic("a plan is only sent to a gateway")}"
  for id, slot in schedule.plan.slots {
    invariant line.size <= 15 + id * 42

    if slot.interval is some(interval) {
      line.add(" {schedule.catalog.measurements[id].name}={interval}")
    }
  }

  line + "\n"
}

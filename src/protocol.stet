// The lines that cross the wire, which README.md describes.
import ./catalog { Catalog }
import ./plan { BitsPerSecond }
import ./schedule { Schedule }

pub const max_line_size = 4096

pub type Refusal =
  | bad_line
  | line_too_long
  | bad_token
  | try_later
  | bad_capacity
  | replaced
  | full
  | idle

pub fn error_line(refusal: Refusal) -> Text { "error {refusal.name.replace("_", "-")}\n" }

// Only printable ASCII and tabs are allowed, so that nothing that's passed on can hold a line break
// or drive a terminal.
pub fn split(line: [u8]) -> List<Text> {
  if not line.all(byte => byte is ' '..='~' | '\t') { fail Refusal.bad_line }
  line.words().map(word => word.utf8_lossy())
}

pub type GatewayCommand = capacity(BitsPerSecond)

pub fn parse_gateway_command(words: [Text]) -> GatewayCommand {
  match words {
    ["capacity", capacity] => :capacity(parse_capacity(capacity))
    else => fail Refusal.bad_line
  }
}

pub fn parse_capacity(word: Str) -> BitsPerSecond {
  number = word.parse_digits(10) else fail Refusal.bad_capacity
  BitsPerSecond.of(number) else fail Refusal.bad_capacity
}

pub fn catalog_line(catalog: Catalog) -> Text {
  entries = catalog.measurements.map(measurement => " {measurement.name}={measurement.bits}")
  "measurements{entries.join("")}\n"
}

// A plan names the capacity that it was built for, so that the gateway can ignore one that crossed
// with a newer capacity.
pub fn plan_line(schedule: Schedule) -> Text {
  var line = "plan {schedule.capacity else panic("a plan is only sent to a gateway")}"
  for id, slot in schedule.plan.slots {
    if slot.interval is some(interval) {
      line.add(" {schedule.catalog.measurements[id].name}={interval}")
    }
  }

  line + "\n"
}

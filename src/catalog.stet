// The measurements that the submersible can report, and what one reading of each takes on the link.

pub const max_measurements = 1000
const max_name_size = 32

const name_characters =
  ascii_set_where(c => c is 'a'..='z' | 'A'..='Z' | '0'..='9' | '_' | '-' | '.')

// A reading of the largest size still fits on a line of the protocol when it's written in hex.
pub type Bits = Int where 1 <= it <= 16_000
pub type MeasurementId = Size  // A measurement's position in the catalog.
pub data Measurement { name: Text, bits: Bits }

pub type Catalog {
  pub readonly measurements: List<Measurement> = [],
  ids: Map<Text, MeasurementId> = Map(),
}
  claim @measurements.size <= max_measurements
  claim every measurement in @measurements { measurement.name.size <= max_name_size }

  // A name stands for exactly one measurement, so none can be paid for under two.
  claim every id, measurement in @measurements { @ids.get(measurement.name) == id }
  claim every name, id in @ids { id < @measurements.size and @measurements[id].name == name }

pub fn Catalog.find(self, name: Str) -> MeasurementId? {
  claim every id, measurement in @measurements { (result == id) == (measurement.name == name) }
  claim if result is some(id) { id < @measurements.size }

  @ids.get(name)
}

pub type CatalogError = bad_line(Int) | repeated_name(Int) | too_many | empty

pub CatalogError is Shown {
  fn text(self) -> LogLine {
    match self {
      :bad_line(number) => "line {number} isn't a name and a number of bits from 1 to 16000"
      :repeated_name(number) => "line {number} repeats a name"
      :too_many => "there are more than {max_measurements} measurements"
      :empty => "there are no measurements"
    }
  }
}

// Reads lines such as `depth 32`. A `#` starts a comment.
pub fn parse(text: Str) -> Catalog {
  var catalog = Catalog {}
  for index, line in text.lines() {
    (content, _) = line.cut('#')
    if content.is_blank() { continue }

    measurement = parse_measurement(content) else fail CatalogError.bad_line(index + 1)
    if catalog.ids.has(measurement.name) { fail CatalogError.repeated_name(index + 1) }
    if catalog.measurements.size == max_measurements { fail CatalogError.too_many }
    catalog.ids[measurement.name] = catalog.measurements.size
    catalog.measurements.push(measurement)
  }

  if catalog.measurements.is_empty() { fail CatalogError.empty }
  catalog
}

fn parse_measurement(line: Str) -> Measurement? {
  [name, bits] = line.words().list() else return none
  if name.size > max_name_size or not name.bytes.all(byte => name_characters.has(byte)) {
    return none
  }

  Measurement { name, bits: try Bits.of(try bits.parse_digits(10)) }
}

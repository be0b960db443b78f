test "a catalog keeps its file's order, and skips comments and blank lines" {
  catalog = parse("# sensors\ndepth 32\n\n  ctd.temp\t24  # outside\r\n")
  expect catalog.measurements
    == [Measurement { name: "depth", bits: 32 }, Measurement { name: "ctd.temp", bits: 24 }]
  expect catalog.find("ctd.temp") == 1
  expect catalog.find("Depth") is none
}

test "a malformed line is refused by its number" {
  line = each("ph", "ph 0", "ph -1", "ph 16001", "ph 8 8", "p=h 8", "{"p".repeat(33)} 8")
  expect parse("depth 32\n{line}\n") fails :bad_line(2)
}

test "a catalog holds up to a thousand measurements" {
  largest = List.filled_by(1000, i => "m{i} 16000\n").join("")
  expect parse(largest).measurements.size == 1000
  expect parse("{largest}extra 8") fails :too_many
}

expect parse("depth 32\ndepth 16") fails :repeated_name(2)
expect parse("# nothing\n") fails :empty

fn logged(address: Addr?, cause: Cause) -> Text {
  Client { address, last_line: concat(["list"]) }.describe(cause)
}

expect logged(:v4(0x0a00_0007), :refused(:too_slow)) == "closed 10.0.0.7 too-slow"
expect logged(:v6(0xfd00 << 48, 7), :refused(:idle)) == "closed fd00::7 idle"
expect logged(none, :refused(:full)) == "closed unknown full"
expect logged(none, :refused(:bad_line)) == `closed unknown bad-line "list"`
expect logged(none, :lost) == "closed unknown lost"

test "a line of up to five plain words is quoted as it was sent" {
  line = each("", " list ", "unsubscribee depth", "subscibe depth 1000 4000 high", "0123456789.5")
  expect quote(line) == "\"{line}\""
}

test "any other line is hidden, as is one that may be a sign-in" {
  line = each(
    "subscibe depth 1000 4000 very high",
    "subscibe temperatureee 1000",
    "capacity 0123456789.55",
    "gatway 31415926 2e718281 1200",
    "gatway Abcdefgh ijklmnop 1200",
    "gatway abcdefgh\tijklmnop 1200",
    "gateway abcdefgh ijklmnop 1200",
    " gatewayabcd efgh",
    "GATEWAY guess 1200",
    `list"`,
    `list\`,
    "é",
  )
  expect quote(line) == `"[hidden]"`
}

test "a token that isn't split is hidden, however plain it is and wherever it is in the line" (
  before: List<u8>,
  after: List<u8>,
) {
  token = each("abcdefghijklmnop", "0123456789012345", "a".repeat(4077))
  expect quote(concat([before, each("", " "), token, each("", " "), after])) == `"[hidden]"`
}

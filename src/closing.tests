import ./gateway_tokens

const token = "3f9c1be07a5d48e2b6c04d17f8a9e35b"

fn quoted(line: [u8], secret: Str = token) -> Text {
  quote(line, gateway_tokens.tokens_of([secret]))
}

fn described(address: Addr?, refusal: Refusal) -> Text {
  describe(address, refusal, "list", gateway_tokens.tokens_of([token]))
}

expect described(:v4(0x0a00_0007), :too_slow) == "closed 10.0.0.7 too-slow"
expect described(:v6(0xfd00 << 48, 7), :idle) == "closed fd00::7 idle"
expect described(none, :full) == "closed unknown full"
expect described(none, :bad_line) == `closed unknown bad-line "list"`

expect quoted("  a\tb\r \"\\é ") == `"  a\x09b\x0d \x22\x5c\xc3\xa9 "`
expect quoted(List.filled(81, u8(0))) == "\"{`\x00`.repeat(80)}\"..."

expect quoted("subscibe seafloor_temperature_probe_0002 1000")
  == `"subscibe seafloor_temperature_probe_0002 1000"`

expect quoted("gateway") == `"gateway"`
expect quoted(" GATEWAY\tguess\t1200") == `" GATEWAY\x09[hidden]\x091200"`
expect quoted("gateway 3f9c 1be0 7a5d 1200") == `"gateway [hidden] [hidden] [hidden] 1200"`
expect quoted("gatway 3f9c1be0 7a5d48e2 b6c04d17 f8a9e35b 1200") == `"[hidden]"`
expect quoted("gatway ship:{token[..15]}{token[16..]} 1200") == `"gatway [hidden] 1200"`

// Escaping four zero bytes would spell this token.
expect quoted([0, 0, 0, 0], `\x00\x00\x00\x00`) == `"[hidden]"`

test "a token is hidden wherever the quote cuts it" {
  secret = each(token, token[..16], token.repeat(100), `"\"\"\"\"\"\"\"\`)
  start = " ".repeat(each(0..80))
  line = start + secret
  expect quoted(line, secret) == "\"{start}[hidden]\"" + if line.size > 80 { "..." } else { "" }
}

fn unescape(text: Str) -> List<u8> {
  parts = text.split_text(`\x`).list()
  var bytes = copy parts[0].bytes
  for part in parts[1..] {
    bytes.push(u8(part[..2].parse_digits(16) else panic("a bad escape")))
    bytes.extend(part[2..])
  }

  bytes
}

test "a line with no token in it can be read back from its quote, up to 80 bytes" (
  padding: u8,
  rest: List<u8>,
) {
  line = concat(["?".repeat(1 + padding % 90), rest])
  ending = if line.size > 80 { `"...` } else { `"` }
  text = quoted(line)
  inside = text.strip_prefix(`"`)?.strip_suffix(ending) else panic("it isn't in quotes")
  expect not inside.has('"')
  expect unescape(inside) == line.first_items(80)
}

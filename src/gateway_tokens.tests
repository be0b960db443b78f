pub fn tokens_of(texts: List<Text>) -> Tokens { Tokens { hashed: config.empty_tokens(), texts } }

const shortest = "Zq7\"k\\w2-Hx9,mT4"
const tokens: List<Text> = ["3f9c1be07a5d48e2b6c04d17f8a9e35b", shortest]

expect likeness("", "depth") == 0
expect likeness("the depth", "depths") == 5
expect likeness("subscibe", "subscribe") == 6
expect likeness("capacitty", "capacity") == 7

test "the shortest token is recognized with any one slip, wherever it is in a word" {
  at = each(0..15)
  (before, after) = (shortest[..at], shortest[at + 2..])
  (first, second) = (shortest[at..at + 1], shortest[at + 1..at + 2])
  slip = each("{first}{second}", "#{second}", "{second}", "{first}#{second}", "{second}{first}")
  expect tokens_of(tokens).resemble(each("", "ship:") + before + slip + after + each("", "1200"))
}

test "case, spaces and unprintable bytes don't disguise a token" {
  filler = u8(each(0, 9, 27, 32, 127, 255))
  expect tokens_of(tokens).resemble(shortest.upper_ascii().bytes.flat_map(byte => [byte, filler]))
}

test "any 11 bytes in a row of a token are recognized, and a shorter guess isn't confirmed" {
  at = each(0..=21)
  expect tokens_of(tokens).resemble(tokens[0][at..at + 11])
  expect not tokens_of(tokens).resemble("##{tokens[0][at..at + 10]}##")
  expect not tokens_of(tokens).resemble(tokens[0][at..at + 5].repeat(16))
}

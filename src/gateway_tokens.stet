// The tokens that a gateway may sign in with, which are read from GATEWAY_TOKENS.
import json
import settings
import server/config
import ./plan { BitsPerSecond }
import ./protocol

pub const min_size = 16
const max_size = 4077

fn is_allowed(token: Str) -> Bool {
  min_size <= token.size <= max_size and token.bytes.all(byte => byte is '!'..='~')
}

pub proof fn allowed_token_fits_a_line(token: Str, capacity: BitsPerSecond) {
  require is_allowed(token)

  claim "gateway {token} {capacity}".size <= protocol.max_line_size
}

pub type Tokens { pub readonly hashed: config.Tokens, texts: List<Text> }

pub fn Tokens.appear_in(self, text: Str) -> Bool { @texts.any(token => text.contains(token)) }

// The shortest token still scores this with a byte wrong, missing or extra, or with two swapped.
// It mustn't be much lower, or someone who reads the log could find a token a piece at a time, by
// seeing which of their guesses are hidden.
const min_likeness = 11

// Whether the bytes may hold a token, a mistyped one or a long piece of one. Case, spaces and
// unprintable bytes make no difference.
pub fn Tokens.resemble(self, bytes: [u8]) -> Bool {
  visible = bytes.filter(byte => byte is '!'..='~').lower_ascii()
  visible.size >= min_likeness
    and @texts.any(token => likeness(visible, token.lower_ascii()) >= min_likeness)
}

// Lines up any stretch of `a` with any stretch of `b`, and returns the best score: 1 for each byte
// that matches, less 2 for each that's wrong, missing or extra. This is Smith-Waterman alignment.
// It never stops early, since a client could time it.
fn likeness(a: [u8], b: [u8]) -> Int {
  var best = 0, scores = List.filled(b.size + 1, 0)
  for byte in a {
    var diagonal = 0
    for at, other in b {
      paired = diagonal + if byte == other { 1 } else { -2 }
      diagonal = scores[at + 1]
      scores[at + 1] = max(max(paired, 0), max(scores[at], diagonal) - 2)
      best = max(best, scores[at + 1])
    }
  }

  best
}

// The library allows tokens that we don't, and only keeps their hashes. So we read the setting too.
pub fn from_env() -> Tokens {
  setting = settings.secret("GATEWAY_TOKENS") else fail refusal()
  tokens = list_tokens(setting.expose()) else fail refusal()
  if tokens.is_empty() or not tokens.all(token => is_allowed(token)) { fail refusal() }

  // The library's own message would suggest `{}`, and longer tokens.
  hashed = config.tokens_from_env("GATEWAY_TOKENS") catch _ { fail refusal() }
  Tokens { hashed, texts: tokens }
}

// This has to find the same tokens as the library, in any setting that the library accepts.
fn list_tokens(setting: Str) -> List<Text>? {
  if setting.trim_start().starts_with("\{") {
    return json.try_decode<Map<Text, Text>>(setting)?.keys()
  }

  var tokens = List<Text>()
  for pair in setting.split(',') { tokens.push(try pair.cut(':').1) }
  tokens
}

// It says nothing of what was given, since even a name may be a token in the wrong place.
fn refusal() -> settings.Invalid {
  var rule: LogLine = "it needs at least one token, and each has to be 16 to 4,077 bytes of "
  rule.add("printable ASCII, with no spaces. Write name:token pairs separated by commas, or JSON ")
  rule.add("such as \{\"token\":\"name\"}, where a token can also have commas and double quotes. ")
  rule.add("No token can be repeated. A name is 1 to 255 bytes, with no control characters and no ")
  rule.add("spaces around it")
  settings.invalid("GATEWAY_TOKENS", rule)
}

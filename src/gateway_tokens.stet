// The tokens that a gateway may sign in with, which are read from GATEWAY_TOKENS.
import json
import settings
import system
import server/config
import ./plan { BitsPerSecond }
import ./protocol

pub const min_size = 16
const max_size = 4077

fn is_allowed(token: Str) -> Bool {
  min_size <= token.size <= max_size and token.bytes.all(byte => byte is '!'..='~')
}

pub proof fn allowed_token_fits_a_line(token: Str, capacity: BitsPerSecond) {
  require is_allowed(token)

  claim "gateway {token} {capacity}".size <= protocol.max_line_size
}

// No token's text is kept, so nothing that a client sends can be compared with one a piece at a
// time. A name is only safe to log if it has no token in it.
pub type Tokens { pub readonly hashed: config.Tokens, pub readonly safe_names: List<Text> }

// The library allows tokens that we don't, and only keeps their hashes. So we read the setting too.
pub fn from_env() -> Tokens {
  setting = settings.secret("GATEWAY_TOKENS") else fail invalid_setting()
  tokens = list_tokens(setting.expose()) else fail invalid_setting()
  if tokens.is_empty() or not tokens.all(token => is_allowed(token)) { fail invalid_setting() }

  // The library's own message would suggest `{}`, and longer tokens.
  hashed = config.tokens_from_env("GATEWAY_TOKENS") catch _ { fail invalid_setting() }
  safe_names = hashed.names().filter(name => not tokens.any(token => name.contains(token)))
  Tokens { hashed, safe_names }
}

// This has to find the same tokens as the library, in any setting that the library accepts.
fn list_tokens(setting: Str) -> List<Text>? {
  if setting.trim_start().starts_with("\{") {
    return json.try_decode<Map<Text, Text>>(setting)?.keys()
  }

  var tokens = List<Text>()
  for pair in setting.split(',') { tokens.push(try pair.cut(':').1) }
  tokens
}

// It says nothing of what was given, since even a name may be a token in the wrong place.
fn invalid_setting() -> settings.Invalid {
  sizes = system.unquoted_line("{min_size} to {max_size.with_commas()}")
  var rule: LogLine = "it needs at least one token, and each has to be {sizes} bytes of "
  rule.add("printable ASCII, with no spaces. Write name:token pairs separated by commas, or JSON ")
  rule.add("such as \{\"token\":\"name\"}, where a token can also have commas and double quotes. ")
  rule.add("No token can be repeated. A name is 1 to 255 bytes, with no control characters and no ")
  rule.add("spaces around it")
  settings.invalid("GATEWAY_TOKENS", rule)
}

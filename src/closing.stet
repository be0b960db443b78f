// The line that's logged when a connection is closed with an error.
import addr { Addr }
import system
import ./protocol { Refusal }

const max_words = 5
const max_word_size = 12  // Room for a mistyped `unsubscribe`, but not for a token.
const hidden = `"[hidden]"`

// `line` is the last that the client sent, which is only quoted if the refusal blames it.
pub fn log(address: Addr?, refusal: Refusal, line: [u8]) {
  Log.line(system.unquoted_line(describe(address, refusal, line)))
}

fn describe(address: Addr?, refusal: Refusal, line: [u8]) -> Text {
  who = address.map(known => "{known}") else "unknown"
  start = "closed {who} {refusal.code()}"
  if refusal.effect is :closes_with_quote { "{start} {quote(line)}" } else { start }
}

spec fn is_printable(text: Str) -> Bool {
  every byte in text.bytes { 32 <= byte <= 126 }
}

// A line is shown whole or not at all, since one piece of a split token can look like a plain word.
// This mustn't depend on the tokens, or the log and its timing would tell how near a guess was.
fn quote(line: [u8]) -> Text {
  claim is_printable(result)

  if is_plain(line) { "\"{line.utf8_lossy()}\"" } else { hidden }
}

fn is_plain(line: [u8]) -> Bool {
  words = line.split(' ').list()
  line.all(byte => byte is 'a'..='z' | '0'..='9' | '.' | ' ')
    and words.size <= max_words
    and words.all(word => word.size <= max_word_size and not is_mixed(word))
    and not line.contains("gateway")
}

fn is_mixed(word: [u8]) -> Bool {
  word.any(byte => byte.is_letter()) and not word.all(byte => byte.is_letter())
}

// The line that's logged when a connection is closed with an error.
import addr { Addr }
import system
import ./gateway_tokens { Tokens }
import ./protocol { Refusal }

const max_quoted = 80
const hidden = "[hidden]"

// `line` is the last that the client sent, which is only quoted if the refusal blames it.
pub fn log(address: Addr?, refusal: Refusal, line: [u8], tokens: Tokens) {
  Log.line(system.unquoted_line(describe(address, refusal, line, tokens)))
}

fn describe(address: Addr?, refusal: Refusal, line: [u8], tokens: Tokens) -> Text {
  who = address.map(known => "{known}") else "unknown"
  start = "closed {who} {refusal.code()}"
  if refusal.blames_line { "{start} {quote(line, tokens)}" } else { start }
}

spec fn is_printable(text: Str) -> Bool {
  every byte in text.bytes { 32 <= byte <= 126 }
}

fn quote(line: [u8], tokens: Tokens) -> Text {
  claim is_printable(result)

  var text = hide_tokens(line, tokens)

  // A token may still be there in several words, or be spelled by our own escapes.
  if tokens.resemble(text) { text = hidden }
  if line.size > max_quoted { "\"{text}\"..." } else { "\"{text}\"" }
}

// Returns the start of the line, escaped, without any word that may be a token.
fn hide_tokens(line: [u8], tokens: Tokens) -> Text {
  claim is_printable(result)

  words = line.words().list()
  var text = "", at = 0, word_index = 0
  for run in line.chunks_by(byte => byte.is_space()) {
    if at >= max_quoted { break }

    // A token that the quote would cut short has to be recognized by what comes after the cut.
    room = max_quoted - at
    is_word = not run[0].is_space()
    is_secret = is_word
      and (is_in_token_position(word_index, words)
        or tokens.resemble(run.first_items(room + gateway_tokens.min_size)))
    text.add(if is_secret { hidden } else { escape(run.first_items(room)) })
    at += run.size
    if is_word { word_index += 1 }
  }

  text
}

// What's given as the token is hidden even if it's wrong, so the log never says how near it was.
// A token with stray spaces takes up every word before the capacity.
fn is_in_token_position(index: Int, words: [[u8]]) -> Bool {
  words[0].equals_no_case_ascii("gateway") and (index == 1 or 1 < index < words.size - 1)
}

fn escape(bytes: [u8]) -> Text {
  claim is_printable(result)

  var text = ""
  for byte in bytes {
    if byte is ' '..='~' and byte is not '"' | '\\' {
      text.push(byte)
    } else {
      text.add("\\x{byte.hex(2)}")
    }
  }

  text
}

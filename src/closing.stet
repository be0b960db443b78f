// The end of a connection: what its client is told, and the one line that the log gets.
//
// - A client who's refused for good is logged, and then sent the error.
// - A scientist whose connection breaks is logged as lost, since there's no way to tell them.
// - A client who hangs up isn't logged, and nor is each one that a shutdown cuts off.
import addr { Addr }
import net
import system
import server/listener
import ./protocol { Refusal }

const max_words = 5
const max_word_size = 12  // Room for a mistyped `unsubscribe`, but not for a token.
const hidden = `"[hidden]"`

pub type Cause = refused(Refusal) | lost

// What the log may need to say about a client. Each line is read into `last_line`, so that the log
// can quote the one that's refused.
pub type Client { address: Addr?, pub last_line: List<u8> = [] }

// Call this early, since the address can't be found once the client has reset the connection.
pub fn Client.new(socket: net.Conn) -> Client {
  Client { address: Sockets.peer_address(socket)?.endpoint()?.address }
}

// The log comes first, since the client may have gone.
pub fn Client.dismiss<E>(self, refusal: Refusal, send: fn(Str) fails E) {
  @log(:refused(refusal))
  send(protocol.error_line(refusal))
}

// Call this when a scientist's connection has broken.
pub fn Client.log_if_lost(self, socket: net.Conn) {
  if not has_hung_up(socket) { @log(:lost) }
}

// The listener calls this whenever a connection ends, unless its handler returned normally. It
// covers the refusals that the listener finds by itself.
pub fn send_goodbye(socket: net.Conn, reason: listener.EndReason) {
  refusal: Refusal = match reason {
    :full => :full
    :idle => :idle
    :too_long => :line_too_long
    :draining | :stopped(_) | :closed | :aborted => return
  }

  Client(socket).dismiss(refusal, error => { _ = Net.write(socket, error) })
}

// A write to a client who has hung up breaks the connection, just as a reset or a timeout does. But
// what they sent then still has a proper end.
fn has_hung_up(socket: net.Conn) -> Bool {
  if Net.peek(socket) is not :broken { return false }
  loop {
    var unread = List<u8>()
    match Net.read_some(socket, edit unread, 64 << 10) {
      :closed => return true
      :broken | :ok(0) => return false
      :ok(_) => {}
    }
  }
}

fn Client.log(self, cause: Cause) { Log.line(system.unquoted_line(@describe(cause))) }

fn Client.describe(self, cause: Cause) -> Text {
  who = @address.map(known => "{known}") else "unknown"
  match cause {
    :refused(refusal) if refusal.effect is :closes_with_quote =>
      "closed {who} {refusal.code()} {quote(@last_line)}"
    :refused(refusal) => "closed {who} {refusal.code()}"
    :lost => "closed {who} lost"
  }
}

spec fn is_printable(text: Str) -> Bool {
  every byte in text.bytes { 32 <= byte <= 126 }
}

// A line is shown whole or not at all, since one piece of a split token can look like a plain word.
// This mustn't depend on the tokens, or the log and its timing would tell how near a guess was.
fn quote(line: [u8]) -> Text {
  claim is_printable(result)

  if is_plain(line) { "\"{line.utf8_lossy()}\"" } else { hidden }
}

fn is_plain(line: [u8]) -> Bool {
  words = line.split(' ').list()
  line.all(byte => byte is 'a'..='z' | '0'..='9' | '.' | ' ')
    and words.size <= max_words
    and words.all(word => word.size <= max_word_size and not is_mixed(word))
    and not line.contains("gateway")
}

fn is_mixed(word: [u8]) -> Bool {
  word.any(byte => byte.is_letter()) and not word.all(byte => byte.is_letter())
}

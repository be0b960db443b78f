// The start and the end of a connection. Its first line says whether it's the gateway's.
import net
import tasks
import server/listener
import ./closing
import ./gateway
import ./gateway_tokens { Tokens }
import ./protocol { Refusal }
import ./scientist

const first_line_timeout = 60s

pub const options: listener.Options = listener.Options {
  read_timeout: 60s,
  shutdown_timeout: 4s,
  files_per_connection: 0,
  queues_new_callers: false,  // A new gateway's capacity mustn't wait for busy scientists.
  limits: tasks.Limits { cpu: :per_slice(10s), memory: 16 << 20 },
}

// A refusal that gets this far closes the connection.
pub fn handle_connection(edit connection: listener.Connection, tokens: Tokens) {
  claim closing.log.calls.size <= 1
  claim after serve failed Refusal(refusal) { closing.log(refusal: refusal) called }

  address = connection.address()  // It can't be found once the client has reset the connection.
  var line = List<u8>()
  serve(edit connection, edit line, tokens) catch Refusal(refusal) {
    closing.log(address, refusal, line)
    if refusal is :lost { fail listener.EndReason.aborted }
    connection.send(protocol.error_line(refusal))
  }
}

// Each line is read into `line`, so that the log can quote the one that's refused.
fn serve(edit connection: listener.Connection, edit line: List<u8>, tokens: Tokens) {
  // A scientist's connection only breaks without a refusal, and so unlogged, if they had hung up.
  claim after scientist.serve failed listener.EndReason(:aborted) {
    fails Refusal(:lost) or has_hung_up returned true
  }

  connection.mark_idle()

  // The listener's timeouts start again at each byte, so they don't limit the line as a whole.
  line = tasks.limit_waits(first_line_timeout, () => connection.read_line(protocol.max_line_size))
  words = protocol.split(line)
  match words {
    ["gateway", token, capacity] =>
      gateway.serve(edit connection, edit line, token, capacity, tokens)
    else => scientist.serve(edit connection, edit line, words) catch listener.EndReason.aborted {
      if has_hung_up(connection.socket) { fail listener.EndReason.aborted }
      fail Refusal.lost
    }
  }
}

// A write to a client who has hung up breaks the connection, just as a reset or a timeout does. But
// what they sent then still has a proper end.
fn has_hung_up(socket: net.Conn) -> Bool {
  if Net.peek(socket) is not :broken { return false }
  loop {
    var unread = List<u8>()
    match Net.read_some(socket, edit unread, 64 << 10) {
      :closed => return true
      :broken | :ok(0) => return false
      :ok(_) => {}
    }
  }
}

// The listener calls this whenever a connection ends, unless handle_connection returned normally.
pub fn send_goodbye(socket: net.Conn, reason: listener.EndReason) {
  refusal: Refusal = match reason {
    :full => :full
    :idle => :idle
    :too_long => :line_too_long
    :draining | :stopped(_) | :closed | :aborted => return
  }

  closing.log(Sockets.peer_address(socket)?.endpoint()?.address, refusal, [])
  _ = Net.write(socket, protocol.error_line(refusal))
}

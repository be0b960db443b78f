// Serves each connection as its first line says: as the gateway's, or else as a scientist's.
import tasks
import server/listener
import ./closing { Client }
import ./gateway
import ./gateway_tokens { Tokens }
import ./protocol { Refusal }
import ./scientist

const first_line_timeout = 60s

pub const options: listener.Options = listener.Options {
  read_timeout: 60s,
  shutdown_timeout: 4s,
  files_per_connection: 0,
  queues_new_callers: false,  // A new gateway's capacity mustn't wait for busy scientists.
  limits: tasks.Limits { cpu: :per_slice(10s), memory: 16 << 20 },
}

// A refusal that gets this far closes the connection.
pub fn handle_connection(edit connection: listener.Connection, tokens: Tokens) {
  claim Client.log.calls.size <= 1
  claim after serve failed Refusal(refusal) { Client.log(cause: :refused(refusal)) called }

  var client = Client(connection.socket)
  serve(edit connection, edit client, tokens) catch Refusal(refusal) {
    client.dismiss(refusal, error => connection.send(error))
  }
}

fn serve(edit connection: listener.Connection, edit client: Client, tokens: Tokens) {
  // A scientist's connection only breaks unlogged if they had hung up.
  claim after scientist.serve failed listener.EndReason(:aborted) {
    Client.log(cause: :lost) called or closing.has_hung_up returned true
  }

  connection.mark_idle()

  // The listener's timeouts start again at each byte, so they don't limit the line as a whole.
  edit line = client.last_line
  line = tasks.limit_waits(first_line_timeout, () => connection.read_line(protocol.max_line_size))
  words = protocol.split(line)
  match words {
    ["gateway", token, capacity] =>
      gateway.serve(edit connection, edit line, token, capacity, tokens)
    else => scientist.serve(edit connection, edit line, words) catch listener.EndReason.aborted {
      client.log_if_lost(connection.socket)
      fail listener.EndReason.aborted
    }
  }
}

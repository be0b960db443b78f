// Runs a client's command, whether it's a scientist's or the gateway's.
import shared_state { Tx }
import server/listener
import ./broker { Broker, Shared }
import ./protocol { Refusal }

// A command that's refused changes nothing. If that closes the connection, the refusal is passed
// up, so that it's logged before it's sent.
pub fn run(edit connection: listener.Connection, change: fn(edit Broker, edit Tx) fails Refusal) {
  shared_state.change(Shared, change) catch refusal {
    if refusal.effect is not :stays_open { fail refusal }
    connection.send(protocol.error_line(refusal))
  }
}

// Handles one connection: it reads each line, and sends the reply.
import net
import tasks
import server/listener
import ./catalog { Catalog }

const max_line_size = 4096

pub const options: listener.Options = listener.Options {
  shutdown_timeout: 4s,
  files_per_connection: 0,
  limits: tasks.Limits { cpu: :per_slice(10s), memory: 16 << 20 },
}

pub fn handle_connection(edit connection: listener.Connection, catalog: Catalog) {
  loop {
    connection.mark_idle()

    // A line that isn't a command closes the connection, since it may be some other protocol.
    if connection.read_line(max_line_size) != "list" { return connection.send("error bad-line\n") }
    entries = catalog.measurements.map(measurement => " {measurement.name}={measurement.bits}")
    connection.send("measurements{entries.join("")}\n")
  }
}

// The listener calls this whenever a connection ends, unless handle_connection returned normally.
pub fn send_goodbye(socket: net.Conn, reason: listener.EndReason) {
  match reason {
    :full => _ = Net.write(socket, "error full\n")
    :idle => _ = Net.write(socket, "error idle\n")
    :too_long => _ = Net.write(socket, "error line-too-long\n")
    :draining | :stopped(_) | :closed | :aborted => {}
  }
}

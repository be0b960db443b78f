// A broker that merges scientists' subscriptions into one reporting plan that a submersible's
// acoustic link can afford, and fans the readings back out. README.md describes the protocol.

import cli
import io
import net
import tasks
import server/config
import server/listener
import ./catalog
import ./talk

data Options is cli.Cli {
  listen: net.Address,  // where scientists and the gateway connect
  catalog: cli.File,    // the measurements, with a line of `NAME BITS` for each
}

// The exit code is 2 for a bad option or catalog, and 1 for any other failure.
fn main() {
  options = cli.read<Options>("thin-link")
  measurements = catalog.parse(io.read_text(options.catalog.path())) catch e {
    fail config.exit_error(2, "can't use the catalog: {e}")
  }

  has_listened = listener.serve(
    options.listen.host,
    options.listen.port,
    talk.options,
    port => Console.line("listening on {options.listen.line_with_port(port)}"),
    connection => talk.handle_connection(edit connection, measurements),
    talk.send_goodbye,
  )
  if not has_listened { tasks.quit(1) }
}

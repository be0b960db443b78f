// A broker that merges scientists' subscriptions into one reporting plan that a submersible's
// acoustic link can afford, and fans the readings back out. README.md describes the protocol.

import cli
import io
import net
import tasks
import server/config
import server/listener
import ./broker { Shared }
import ./catalog
import ./plan { BitsPerSecond }
import ./talk

data Options is cli.Cli {
  listen: net.Address,          // where scientists and the gateway connect
  catalog: cli.File,            // the measurements, with a line of `NAME BITS` for each
  crew_reserve: BitsPerSecond,  // the bits per second that the plan has to leave for the crew
}

// The exit code is 2 for a bad setting or catalog, and 1 for any other failure.
fn main() {
  options = cli.read<Options>("thin-link")
  tokens = config.tokens_from_env("GATEWAY_TOKENS")
  measurements = catalog.parse(io.read_text(options.catalog.path())) catch e {
    fail config.exit_error(2, "can't use the catalog: {e}")
  }

  with Shared = broker.new(measurements, options.crew_reserve) {
    has_listened = listener.serve(
      options.listen.host,
      options.listen.port,
      talk.options,
      port => Console.line("listening on {options.listen.line_with_port(port)}"),
      connection => talk.handle_connection(edit connection, tokens),
      talk.send_goodbye,
    )
    if not has_listened { tasks.quit(1) }
  }
}

// A broker that merges scientists' subscriptions into one reporting plan that a submersible's
// acoustic link can afford, and fans the readings back out. README.md describes the protocol.

import cli
import io
import net
import tasks
import server/auth_throttle
import server/config
import server/listener
import ./broker { Shared }
import ./catalog
import ./closing
import ./gateway
import ./gateway_tokens
import ./link { Damping, Percent }
import ./plan { BitsPerSecond }
import ./protocol
import ./schedule
import ./settling
import ./talk

// Only a connection that has just given a valid token becomes the gateway.
claim before broker.Broker.connect_gateway(_, _, _) inside talk.handle_connection {
  last auth_throttle.verify_token_text(_, _, _) returned :valid(_)
}

// Nothing but a gateway's connection states the capacity, takes the link down or supplies a
// reading.
claim never uses schedule.Schedule.set_capacity except [gateway.serve]
claim never uses schedule.Schedule.lose_link except [gateway.serve]
claim never uses protocol.reading_line except [gateway.serve]

type Seconds = Int where 1 <= it <= 3600

data Options is cli.Cli {
  listen: net.Address,  // where scientists and the gateway connect
  catalog: cli.File,  // the measurements, with a line of `NAME BITS` for each
  crew_reserve: BitsPerSecond,  // the bits per second that the plan has to leave for the crew
  wobble: Percent = 0,  // the percent of the capacity that may go unused to hold the plan steady
  settle: Seconds = 300,  // the seconds that a higher capacity has to last before the plan uses it
}

// The exit code is 2 for a bad setting or catalog, and 1 for any other failure.
pub fn main() {
  options = cli.read<Options>("thin-link")
  tokens = gateway_tokens.from_env()
  measurements = catalog.parse(io.read_text(options.catalog.path())) catch e {
    fail config.exit_error(2, "can't use the catalog: {e}")
  }

  damping = Damping { wobble: options.wobble, settle: Duration.from_seconds(options.settle) }
  with Shared = broker.new(measurements, options.crew_reserve, damping) {
    has_listened = listener.serve(
      options.listen.host,
      options.listen.port,
      talk.options,
      port => Console.line("listening on {options.listen.line_with_port(port)}"),
      connection => talk.handle_connection(edit connection, tokens),
      closing.send_goodbye,
      background: settling.keep_time,
    )
    if not has_listened { tasks.quit(1) }
    Log.line("the broker has stopped, so every subscription has ended")
  }
}

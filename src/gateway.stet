// The link gateway's connection. It states the capacity and supplies readings, and is sent plans.
import shared_state
import tasks
import server/auth_throttle
import server/listener
import server/rate
import ./broker { GatewayId, Shared }
import ./command
import ./gateway_tokens { Tokens }
import ./giving_way
import ./protocol { Refusal }

// Well under an outbox's size, so that a backlog of readings can't overflow one before its
// scientist's task has had a turn.
const bytes_between_pauses = 32 << 10

// auth_throttle has the same limit, but only for public addresses, and a ship's are private.
const short_token_tries = rate.Rate { name: "short tokens", n: 1, per: 2s, burst: 30 }

// However the connection ends, its session is dropped, and the link then counts as down.
unique type Session { id: GatewayId } cleanup disconnect(id)

fn disconnect(id: GatewayId) {
  shared_state.change(Shared, (state, tx) => state.disconnect_gateway(edit tx, id))
  giving_way.note_gateway_gone()
}

// Serves a connection whose first line was `gateway TOKEN CAPACITY`. It leaves the last line that
// it read in `line`.
pub fn serve(
  edit connection: listener.Connection,
  edit line: List<u8>,
  token: Str,
  stated: Str,
  tokens: Tokens,
) {
  if token.size < gateway_tokens.min_size
      and not rate.spend(short_token_tries, "{connection.source()}", 1) {
    fail Refusal.try_later
  }

  match auth_throttle.verify_token_text(connection.socket, token, tokens.hashed) {
    :valid(name) if tokens.safe_names.has(name) => Log.line("gateway {name} signed in")
    :valid(_) => Log.line("a gateway whose name has a token signed in")
    :invalid => fail Refusal.bad_token
    :try_later => fail Refusal.try_later
  }

  capacity = protocol.parse_capacity(stated)
  session = Session {
    id: shared_state.change(Shared, (state, tx) => state.connect_gateway(edit tx, capacity)),
  }

  // The listener's idle timeout stays on, so a gateway that hangs is treated as a lost link.
  var bytes_since_pause = 0
  loop {
    if shared_state.change(Shared, (state, _) => state.take_plan(session.id)) is some(plan) {
      connection.send(plan)
      connection.flush()  // A plan mustn't wait behind a backlog of input.
    }

    connection.mark_idle()
    line = connection.read_line_or(
      protocol.max_line_size,
      broker.gateway_news,
      () => shared_state.read(Shared, state => state.has_gateway_news(session.id)),
    ) else continue

    giving_way.note_gateway_line(connection)
    run(edit connection, session.id, protocol.split(line))
    bytes_since_pause += line.size
    if bytes_since_pause >= bytes_between_pauses {
      bytes_since_pause = 0
      _ = tasks.sleep(1ms)
    }
  }
}

fn run(edit connection: listener.Connection, id: GatewayId, words: [Text]) {
  command.run(edit connection, (state, tx) => {
    match protocol.parse_gateway_command(words, state.schedule.catalog.value) {
      :capacity(capacity) => state.set_capacity(edit tx, id, capacity)
      :reading(reading) => state.fan_out(edit tx, id, reading)
    }
  })
}

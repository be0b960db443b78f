// A scientist's connection. Their subscriptions last as long as it does.
import net
import shared_state
import sockets { OptionValue, SocketOption }
import server/listener
import ./broker { Shared }
import ./command
import ./giving_way
import ./protocol { Refusal }
import ./schedule { ScientistId }

// However the connection ends, its session is dropped, and that frees what it had on the link.
unique type Session { id: ScientistId } cleanup leave(id)

fn leave(id: ScientistId) {
  shared_state.change(Shared, (state, tx) => state.leave(edit tx, id))
}

// It leaves the last line that it read in `line`.
pub fn serve(edit connection: listener.Connection, edit line: List<u8>, first_words: [Text]) {
  session = Session { id: shared_state.change(Shared, (state, _) => state.join()) }

  // A scientist may only listen, or pause while typing a line.
  connection.idle_timeout = forever
  connection.read_timeout = forever
  drop_if_unreachable(connection.socket)
  run(edit connection, session.id, first_words)
  loop {
    send_news(edit connection, session.id)
    line = connection.read_line_or(
      protocol.max_line_size,
      broker.news_for(session.id),
      () => has_news(session.id),
    ) else continue

    run(edit connection, session.id, protocol.split(line))
  }
}

fn has_news(id: ScientistId) -> Bool { shared_state.read(Shared, state => state.has_news_for(id)) }

fn send_news(edit connection: listener.Connection, id: ScientistId) {
  (news, is_too_slow) = shared_state.change(Shared, (state, _) => state.take_news(id))
  connection.send(news)
  connection.flush()  // A suspension mustn't wait behind commands that were sent all at once.
  if is_too_slow { fail Refusal.too_slow }
  connection.mark_idle()
}

// By default, TCP takes up to a quarter of an hour to give up on a machine that has vanished. The
// probes are for a scientist who isn't being sent anything. A reading that's sent while they go
// unanswered starts the timeout again, so two timeouts and a probe have to fit in two minutes.
// The timeout also ends a connection whose peer's buffer stays full, which sets README.md's pace.
const tcp_options: List<(SocketOption, OptionValue)> = [
  (:user_timeout, :time(55s)),
  (:keepalive_idle, :time(30s)),
  (:keepalive_interval, :time(5s)),
]

fn drop_if_unreachable(socket: net.Conn) {
  for (option, value) in tcp_options {
    if Sockets.set_option(socket, option, value) is :failed(reason) {
      Log.line("can't set {option} on a scientist's connection: {reason}")
    }
  }
}

fn run(edit connection: listener.Connection, id: ScientistId, words: [Text]) {
  if words.is_empty() { return }
  giving_way.wait(() => if has_news(id) { send_news(edit connection, id) })
  command.run(edit connection, (state, tx) => {
    match protocol.parse_scientist_command(words, state.schedule.catalog.value) {
      :list => state.list(edit tx, id)
      :link => state.describe_link(edit tx, id, Clock.monotonic())
      :subscribe(request) => state.subscribe(edit tx, id, request)
      :unsubscribe(measurement) => state.unsubscribe(edit tx, id, measurement)
    }
  })
}

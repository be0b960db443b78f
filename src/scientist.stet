// A scientist's connection. Their subscriptions last as long as it does.
import shared_state
import server/listener
import ./broker { Shared }
import ./protocol { Refusal }
import ./schedule { ScientistId }

// However the connection ends, its session is dropped, and that frees what it had on the link.
unique type Session { id: ScientistId } cleanup leave(id)

fn leave(id: ScientistId) {
  shared_state.change(Shared, (state, tx) => state.leave(edit tx, id))
}

pub fn serve(edit connection: listener.Connection, first_words: [Text]) {
  session = Session { id: shared_state.change(Shared, (state, _) => state.join()) }

  // A scientist may only listen, or pause while typing a line. TCP keepalive drops a dead one.
  connection.idle_timeout = forever
  connection.read_timeout = forever
  run(edit connection, session.id, first_words)
  loop {
    (news, is_too_slow) = shared_state.change(Shared, (state, _) => state.take_news(session.id))
    connection.send(news)
    if is_too_slow { fail Refusal.too_slow }

    connection.mark_idle()
    line = connection.read_line_or(
      protocol.max_line_size,
      broker.news_for(session.id),
      () => shared_state.read(Shared, state => state.has_news_for(session.id)),
    ) else continue

    run(edit connection, session.id, protocol.split(line))
  }
}

fn run(edit connection: listener.Connection, id: ScientistId, words: [Text]) {
  if words.is_empty() { return }
  shared_state.change(Shared, (state, tx) => {
    match protocol.parse_scientist_command(words, state.schedule.catalog.value) {
      :list => state.list(edit tx, id)
      :subscribe(request) => state.subscribe(edit tx, id, request)
      :unsubscribe(measurement) => state.unsubscribe(edit tx, id, measurement)
    }
  }) catch refusal {
    if refusal.is_final { fail refusal }
    connection.send(protocol.error_line(refusal))
  }
}

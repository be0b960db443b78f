// Scientists' commands give way to the gateway's waiting lines. test/fade.py times that.
import tasks
import server/scenarios { write_bytes }
import ./helpers {
  connect_gateway, connect_raw, large_readings, readings, receive, send, send_last, token,
  with_broker,
}

with scenarios

type GatewayLine = reading | longest_reading | capacity | refused
type Backlog = List<GatewayLine> where it.size <= 30

table Command | line: Str                    | reply: Str {
  subscribe   | "subscribe temp 1000 1000\n" | "ok"
  list        | "list\n"                     | "measurements"
  link        | "link\n"                     | "link"
}

// Work takes no time in a scene, so this counts the commands that run between the gateway's first
// line and its fade.
test "whatever the gateway sent before a fade, it's heeded before scientists' queued commands" (
  backlog: Backlog,
  command: Command,
) {
  crowd = ["ann", "bo", "cy"]
  kinds = [GatewayLine.reading] + backlog
  lines = List.filled_by(kinds.size, i => match kinds[i] {
    :reading => readings("depth", [i])
    :longest_reading => "reading depth {i * 1000} ".pad_end(4096, 'f') + "\n"
    :capacity => "capacity {2000 + i}\n"
    :refused => "reading oxygen 0 1\n"
  })

  with_broker(_ => {
    _ = connect_gateway(2000)
    for who in crowd { _ = send(who, "subscribe depth 1000 1000\n") }
    (_, heard) = tasks.all(
      () => send("link", lines.join("") + "capacity 1000\n"),
      () => tasks.map(crowd, who => send(who, command.line.repeat(40))),
    )

    for text in heard {
      (before, after) = text.cut_text("suspended depth no-room\n")
      (_, since_first_line) = before.cut_text(lines[0])
      expect after is not none and since_first_line?.count(command.reply) is some(0 | 1)
      expect text.count(command.reply) == 40
      expect before.lines().filter(line => line.starts_with("reading"))
        == lines.filter(line => line.starts_with("reading depth")).join("").lines()
    }
  })
}

test "a gateway that's stuck with lines waiting only delays commands for a second" {
  with_broker(_ => {
    _ = send("ann", "subscribe depth 1000 1000\n")

    // It reads none of its plans, which fill its socket before the broker has read all of this.
    stuck = connect_raw("gateway {token} 2000\n" + "capacity 2000\n".repeat(4000))
    expect receive("ann") == "active depth 1000\n"
    expect write_bytes("ann", "link\n", 500ms).bytes().is_empty()
    expect receive("ann") == "link 2000 2000 0\n"
    expect write_bytes("ann", "link\n", 10ms).bytes().utf8_lossy() == "link 2000 2000 0\n"
  })
}

test "commands don't give way to a gateway that was closed with lines waiting" {
  with_broker(_ => {
    _ = connect_gateway(2000)
    expect send_last("link", "capacity lots\ncapacity 2000\n") == "error bad-capacity\n"
    expect write_bytes("ann", "link\n", 10ms).bytes().utf8_lossy() == "link down\n"
  })
}

test "a scientist who's giving way is still sent a backlog that would overflow their outbox" {
  lines = large_readings(200)
  with_broker(_ => {
    _ = connect_gateway(2000)
    _ = send("ann", "subscribe depth 1000 1000\n")
    (_, heard) = tasks.all(() => send("link", lines), () => send("ann", "link\n".repeat(5)))
    expect heard.count("link 2000 2000 0\n") == 5
    expect heard.replace("link 2000 2000 0\n", "") == lines
  })
}

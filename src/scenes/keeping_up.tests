// Scientists who stop reading, or whose machines vanish.
import server/scenarios { checkpoint, close, wait, write_bytes }
import ./helpers {
  closings, connect_gateway, large_readings, last_line, readings, receive, send, send_last,
  with_broker,
}
import ./tcp_timers { TcpTimers }

with scenarios

test "a scientist who stops reading is cut off, and holds up nobody" {
  with_broker(_ => {
    _ = connect_gateway(2000)
    _ = send("stuck", "subscribe depth 1000 1000\nsubscribe temp 1000 1000\n")
    _ = send("ann", "subscribe depth 1000 1000\n")
    _ = receive("link")

    since = checkpoint()
    var sent = ""
    for batch in 0..20 {
      lines = large_readings(10, first_second: batch * 10)
      expect send("link", lines) == ""
      expect receive("ann") == lines
      sent.add(lines)
    }

    // What they do get has no gaps.
    backlog =
      send_last("stuck", "").strip_suffix("error too-slow\n") else panic("they weren't told")
    expect sent.starts_with(backlog) and backlog.ends_with("\n")
    expect receive("link") == "plan 2000 depth=1000\n"
    expect closings(since) == ["closed 127.0.0.1 too-slow"]
  })
}

test "a scientist who reads nothing for a minute is dropped, and their share goes to another" {
  count = each(30, 200)  // Too much for their socket, and then for their outbox as well.
  with_broker(_ => {
    _ = connect_gateway(1100)
    _ = send("stuck", "subscribe depth 1000 1000\n")
    expect send("ann", "subscribe temp 1000 1000\n") == "ok\nsuspended temp no-room\n"
    _ = receive("link")

    since = checkpoint()
    lines = large_readings(count)
    expect send("link", lines) == ""
    wait(55s)
    expect send("link", "capacity 1100\n") == "plan 1100 depth=1000\n"
    wait(6s)
    expect receive("link") == "plan 1100 temp=1000\n"
    expect receive("ann") == "active temp 1000\n"
    expect closings(since) == ["closed 127.0.0.1 lost"]
    expect lines.starts_with(send_last("stuck", ""))
  })
}

test "a scientist who vanishes loses their share in two minutes, and a silent one keeps theirs" {
  first_reading = Duration.from_seconds(each(0..=120))  // At 120 s, there's none.
  with_broker(_ => {
    _ = connect_gateway(1100)
    earlier = Sockets.set_option.calls.size
    expect send("ann", "subscribe depth 1000 1000\n") == "ok\nactive depth 1000\n"
    var timers = TcpTimers()
    for call in Sockets.set_option.calls[earlier..] { timers.set(call.args.what, call.args.value) }
    expect send("bo", "subscribe temp 1000 1000\n") == "ok\nsuspended temp no-room\n"

    // Ann's machine stops answering now. Each pass takes a second.
    gives_up = timers.time_to_give_up(first_reading)
    var plans = ""
    for second in 0..120 {
      now = Duration.from_seconds(second)
      if now - 1s < gives_up <= now { close("ann") }
      var lines = if second % 10 == 0 { "capacity 1100\n" } else { "" }
      if now >= first_reading { lines.add(readings("depth", [second])) }
      plans.add(write_bytes("link", lines, 100ms).bytes().utf8_lossy())
      wait(900ms)
    }

    expect last_line(plans) == "plan 1100 temp=1000"
    expect receive("bo") == "active temp 1000\n"
    for _ in 0..30 {
      wait(10s)
      expect send("link", "capacity 1100\n") == "plan 1100 temp=1000\n"
    }
  })
}

// These tests run the real main on a simulated network and clock.
import tasks
import server/scenarios { checkpoint, close, wait }
import ./scenes/helpers {
  closings, connect_gateway, is_affordable, last_line, receive, send, send_last, with_broker,
}
import ./submersible { Timer }

test "a scientist can list the measurements" with scenarios {
  with_broker(_ => {
    expect send("ann", "list\n") == "measurements depth=100 temp=100 sonar=1000\n"
  })
}

test "a line that isn't a command, or is too long, closes the connection" with scenarios {
  with_broker(_ => {
    expect send_last("ann", "hello\nlist\n") == "error bad-line\n"
    expect send_last("bo", "x".repeat(5000)) == "error line-too-long\n"
  })
}

test "a client's line can have 4096 bytes before its ending, and no more" with scenarios {
  ending = each("\n", "\r\n")
  with_broker(_ => {
    _ = connect_gateway(2000)
    _ = send("ann", "subscribe depth 1000 1000".pad_end(4096) + ending)
    reading = "reading depth 0 ".pad_end(4096, 'f')
    _ = send("link", reading + ending)
    expect receive("ann") == reading + "\n"

    too_long = reading + "f" + ending
    expect send_last("newcomer", too_long) == "error line-too-long\n"
    expect send_last("ann", too_long) == "error line-too-long\n"
    expect receive("link") == "plan 2000\n"
    expect send_last("link", too_long) == "error line-too-long\n"
  })
}

test "the longest lines that the broker sends arrive whole, at the sizes in README.md"
    with scenarios {
  names = List.filled_by(1000, i => "m{i.zero_pad(31)}")
  with_broker(measurements: names.map(name => "{name} 16000\n").join(""), _ => {
    for i, share in names.chunks(100) {
      _ = send("s{i}", share.map(name => "subscribe {name} 86400000 86400000\n").join(""))
    }

    listed = "measurements" + names.map(name => " {name}=16000").join("")
    plan = "plan 1000000000" + names.map(name => " {name}=86400000").join("")
    expect (listed.size, plan.size) == (39_012, 42_015)
    expect send("ann", "list\n") == listed + "\n"
    expect connect_gateway(1_000_000_000) == plan + "\n"
  })
}

test "a shutdown doesn't wait for idle clients" with scenarios {
  with_broker(broker => {
    _ = connect_gateway(2000)
    _ = send("ann", "subscribe depth 1000 1000\n")
    since = checkpoint()
    broker.signal(:term)
    expect broker.wait_for_exit(1s) == 0
    expect checkpoint().at - since.at < 1000
    expect since.was_logged("every subscription has ended")
  })
}

test "a connection has a minute for its first line, even if it trickles in" with scenarios {
  piece = each("", "l")
  with_broker(_ => {
    for _ in 0..5 {
      expect (send("ann", piece), send("bo", " ")) == ("", "")
      wait(9s)
    }

    expect receive("ann") == ""
    expect send("bo", "list\n").starts_with("measurements ")
    wait(5s)
    expect send_last("ann", "") == "error idle\n"
    expect send("bo", "list\n").starts_with("measurements ")
  })
}

test "after their first line a scientist may stay silent, even partway through a line"
    with scenarios {
  with_broker(_ => {
    _ = send("ann", "list\nsubscribe dep")
    wait(5m)
    expect send("ann", "th 1000 1000\n") == "ok\nsuspended depth no-link\n"
  })
}

test "overlapping subscriptions are merged, and end with their connections" with scenarios {
  with_broker(_ => {
    _ = connect_gateway(1100)
    expect send("ann", "subscribe depth 3000 9000\n") == "ok\nactive depth 3000\n"
    expect receive("link") == "plan 1100 depth=3000\n"
    expect send("bo", "subscribe depth 1000 1000\n") == "ok\nactive depth 1000\n"
    expect receive("link") == "plan 1100 depth=1000\n"
    expect send("cy", "subscribe depth 1000 1000\n") == "ok\nactive depth 1000\n"
    expect send("cy", "unsubscribe depth\n") == "ok\n"
    expect receive("link") == ""

    close("bo")
    expect receive("link") == "plan 1100 depth=3000\n"
    expect receive("ann") == ""
  })
}

test "as the link fades, the less important is slowed and then suspended" with scenarios {
  with_broker(_ => {
    _ = connect_gateway(1200)
    _ = send("ann", "subscribe temp 1000 4000 low\n")
    _ = send("bo", "subscribe depth 1000 4000 high\n")
    _ = receive("link")

    expect send("link", "capacity 1150\n") == "plan 1150 depth=1000 temp=2000\n"
    expect (receive("ann"), receive("bo")) == ("active temp 2000\n", "")
    expect send("link", "capacity 1040\n") == "plan 1040 depth=2500\n"
    expect (receive("ann"), receive("bo")) == ("suspended temp no-room\n", "active depth 2500\n")
    expect send("link", "capacity 1000\n") == "plan 1000\n"
    expect (receive("ann"), receive("bo")) == ("", "suspended depth no-room\n")
    expect send("link", "capacity 1200\n") == "plan 1200 depth=1000 temp=1000\n"
    expect (receive("ann"), receive("bo")) == ("active temp 1000\n", "active depth 1000\n")
  })
}

test "subscriptions wait for a gateway, and outlast it" with scenarios {
  with_broker(_ => {
    expect send("ann", "subscribe depth 1000 1000\n") == "ok\nsuspended depth no-link\n"
    wait(5m)
    expect connect_gateway(2000) == "plan 2000 depth=1000\n"
    expect receive("ann") == "active depth 1000\n"
    expect connect_gateway(2000, "spare") == "plan 2000 depth=1000\n"
    expect receive("ann") == ""

    since = checkpoint()
    close("spare")
    expect receive("ann") == "suspended depth no-link\n"
    expect since.was_logged("the gateway is gone")
  })
}

test "a refused command changes nothing, and the connection stays open" with scenarios {
  with_broker(_ => {
    _ = connect_gateway(2000)
    _ = send("ann", "subscribe depth 1000 1000\n")
    _ = receive("link")
    expect send("ann", "subscribe oxygen 1 1\n") == "error unknown-measurement\n"
    for intervals in ["0 5", "5 4", "1s 2s", "-1 5", "1 86400001", "1 99999999999999999999"] {
      expect send("ann", "subscribe depth {intervals}\n") == "error bad-interval\n"
    }

    expect send("ann", "subscribe depth 1 1 urgent\n") == "error bad-importance\n"
    expect send("ann", "\nunsubscribe temp\n") == "error not-subscribed\n"
    expect send("bo", "unsubscribe depth\n") == "error not-subscribed\n"
    expect receive("link") == ""
  })
}

test "a scientist with 100 subscriptions can still change one, or swap it for another"
    with scenarios {
  with_broker(measurements: List.filled_by(101, i => "m{i} 100\n").join(""), _ => {
    _ = send("ann", List.filled_by(100, i => "subscribe m{i} 1000 1000\n").join(""))
    expect send("ann", "subscribe m100 1000 1000\n") == "error too-many-subscriptions\n"
    expect send("bo", "subscribe m100 1000 1000\n") == "ok\nsuspended m100 no-link\n"
    expect send("ann", "subscribe m0 5 5\n") == "ok\nsuspended m0 no-link\n"
    expect send("ann", "unsubscribe m0\nsubscribe m100 5 5\n") == "ok\nok\nsuspended m100 no-link\n"
  })
}

test "when three race for room for one, one gets it and the others are told" with scenarios {
  names = ["depth", "temp", "sonar"]
  with_broker(_ => {
    _ = connect_gateway(1100)
    replies = simulate(only: [], () => tasks.map(names, name => {
      interval = if name == "sonar" { 10_000 } else { 1000 }
      send(name, "subscribe {name} {interval} {interval}\n")
    }))

    [winner] = replies.filter_map(reply => reply.strip_prefix("ok\nactive ")) else panic("not one")
    expect replies.count(reply => reply.ends_with(" no-room\n")) == 2
    expect receive("link") == "plan 1100 {winner.replace(" ", "=")}"
  })
}

test "a ship full of scientists doesn't keep the gateway out" with scenarios {
  with_broker(_ => {
    for i in 0..200 {
      expect send("s{i}", "subscribe depth 1000 1000\n").starts_with("ok\n")
    }

    since = checkpoint()
    expect send_last("late", "list\n") == "error full\n"
    expect closings(since) == ["closed 127.0.0.1 full"]
    expect connect_gateway(1100) == "plan 1100 depth=1000\n"
    close("s0")
    expect send("next", "subscribe depth 1000 1000\n") == "ok\nactive depth 1000\n"
  })
}

test "however a fade, a departure and a subscription interleave, everyone ends up agreeing"
    with scenarios {
  with_broker(_ => {
    _ = connect_gateway(2000)
    _ = send("ann", "subscribe sonar 1000 10000 high\n")
    (plans, _, notices) = simulate(
      only: [],
      () => tasks.all(
        () => send("link", "capacity 1100\n"),
        () => close("ann"),
        () => send("bo", "subscribe depth 500 2000 low\n"),
      ),
    )

    all_plans = plans + receive("link")
    expect last_line(all_plans) == "plan 1100 depth=1000"
    expect last_line(notices + receive("bo")) == "active depth 1000"
    for line in all_plans.lines() { expect is_affordable(line) }
  })
}

test "on a link that alternates, a submersible sends no more in an hour than science had room for"
    with scenarios {
  with_broker(measurements: "image 16000\n", _ => {
    _ = connect_gateway(1200)
    _ = send("ann", "subscribe image 10000 600000\n")
    _ = receive("link")
    var timer = Timer(), bits = 0
    for turn in 0..360 {
      (capacity, interval) = if turn % 2 == 0 { (1400, 40_000) } else { (1100, 160_000) }
      expect send("link", "capacity {capacity}\n") == "plan {capacity} image={interval}\n"
      for _ in 0..10_000 {
        if timer.tick(interval) { bits += 16_000 }
      }

      wait(10s)
    }

    expect bits == 896_000  // There's room for 900,000.
  })
}

test "`link` can be a scientist's first line, takes no arguments, and isn't for the gateway"
    with scenarios {
  with_broker(_ => {
    expect send("ann", "link\n") == "link down\n"
    _ = connect_gateway(0)
    expect send("bo", "link\n") == "link 0 0 0\n"
    expect send_last("ann", "link depth\n") == "error bad-line\n"
    expect send_last("link", "link\n") == "error bad-line\n"
  })
}

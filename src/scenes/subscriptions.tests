// Subscribing, and the plans and notices that follow as the link changes.
import tasks
import server/scenarios { checkpoint, close, wait }
import ../submersible { Timer }
import ./helpers {
  closings, connect_gateway, is_affordable, last_line, receive, send, send_last, with_broker,
}

with scenarios

test "overlapping subscriptions are merged, and end with their connections" {
  with_broker(_ => {
    _ = connect_gateway(1100)
    expect send("ann", "subscribe depth 3000 9000\n") == "ok\nactive depth 3000\n"
    expect receive("link") == "plan 1100 depth=3000\n"
    expect send("bo", "subscribe depth 1000 1000\n") == "ok\nactive depth 1000\n"
    expect receive("link") == "plan 1100 depth=1000\n"
    expect send("cy", "subscribe depth 1000 1000\n") == "ok\nactive depth 1000\n"
    expect send("cy", "unsubscribe depth\n") == "ok\n"
    expect receive("link") == ""

    close("bo")
    expect receive("link") == "plan 1100 depth=3000\n"
    expect receive("ann") == ""
  })
}

test "as the link fades, the less important is slowed and then suspended" {
  with_broker(_ => {
    _ = connect_gateway(1200)
    _ = send("ann", "subscribe temp 1000 4000 low\n")
    _ = send("bo", "subscribe depth 1000 4000 high\n")
    _ = receive("link")

    expect send("link", "capacity 1150\n") == "plan 1150 depth=1000 temp=2000\n"
    expect (receive("ann"), receive("bo")) == ("active temp 2000\n", "")
    expect send("link", "capacity 1040\n") == "plan 1040 depth=2500\n"
    expect (receive("ann"), receive("bo")) == ("suspended temp no-room\n", "active depth 2500\n")
    expect send("link", "capacity 1000\n") == "plan 1000\n"
    expect (receive("ann"), receive("bo")) == ("", "suspended depth no-room\n")
    expect send("link", "capacity 1200\n") == "plan 1200 depth=1000 temp=1000\n"
    expect (receive("ann"), receive("bo")) == ("active temp 1000\n", "active depth 1000\n")
  })
}

test "subscriptions wait for a gateway, and outlast it" {
  with_broker(_ => {
    expect send("ann", "subscribe depth 1000 1000\n") == "ok\nsuspended depth no-link\n"
    wait(5m)
    expect connect_gateway(2000) == "plan 2000 depth=1000\n"
    expect receive("ann") == "active depth 1000\n"
    expect connect_gateway(2000, "spare") == "plan 2000 depth=1000\n"
    expect receive("ann") == ""

    since = checkpoint()
    close("spare")
    expect receive("ann") == "suspended depth no-link\n"
    expect since.was_logged("the gateway is gone")
  })
}

test "a scientist with 100 subscriptions can still change one, or swap it for another" {
  with_broker(measurements: List.filled_by(101, i => "m{i} 100\n").join(""), _ => {
    _ = send("ann", List.filled_by(100, i => "subscribe m{i} 1000 1000\n").join(""))
    expect send("ann", "subscribe m100 1000 1000\n") == "error too-many-subscriptions\n"
    expect send("bo", "subscribe m100 1000 1000\n") == "ok\nsuspended m100 no-link\n"
    expect send("ann", "subscribe m0 5 5\n") == "ok\nsuspended m0 no-link\n"
    expect send("ann", "unsubscribe m0\nsubscribe m100 5 5\n") == "ok\nok\nsuspended m100 no-link\n"
  })
}

test "a ship full of scientists doesn't keep the gateway out" {
  with_broker(_ => {
    for i in 0..200 {
      expect send("s{i}", "subscribe depth 1000 1000\n").starts_with("ok\n")
    }

    since = checkpoint()
    expect send_last("late", "list\n") == "error full\n"
    expect closings(since) == ["closed 127.0.0.1 full"]
    expect connect_gateway(1100) == "plan 1100 depth=1000\n"
    close("s0")
    expect send("next", "subscribe depth 1000 1000\n") == "ok\nactive depth 1000\n"
  })
}

test "when three race for room for one, one gets it and the others are told" {
  names = ["depth", "temp", "sonar"]
  with_broker(_ => {
    _ = connect_gateway(1100)
    replies = simulate(only: [], () => tasks.map(names, name => {
      interval = if name == "sonar" { 10_000 } else { 1000 }
      send(name, "subscribe {name} {interval} {interval}\n")
    }))

    [winner] = replies.filter_map(reply => reply.strip_prefix("ok\nactive ")) else panic("not one")
    expect replies.count(reply => reply.ends_with(" no-room\n")) == 2
    expect receive("link") == "plan 1100 {winner.replace(" ", "=")}"
  })
}

test "however a fade, a departure and a subscription interleave, everyone ends up agreeing" {
  with_broker(_ => {
    _ = connect_gateway(2000)
    _ = send("ann", "subscribe sonar 1000 10000 high\n")
    (plans, _, notices) = simulate(
      only: [],
      () => tasks.all(
        () => send("link", "capacity 1100\n"),
        () => close("ann"),
        () => send("bo", "subscribe depth 500 2000 low\n"),
      ),
    )

    all_plans = plans + receive("link")
    expect last_line(all_plans) == "plan 1100 depth=1000"
    expect last_line(notices + receive("bo")) == "active depth 1000"
    for line in all_plans.lines() { expect is_affordable(line) }
  })
}

test "on a link that alternates, a submersible sends no more in an hour than science had room for" {
  with_broker(measurements: "image 16000\n", _ => {
    _ = connect_gateway(1200)
    _ = send("ann", "subscribe image 10000 600000\n")
    _ = receive("link")
    var timer = Timer(), bits = 0
    for turn in 0..360 {
      (capacity, interval) = if turn % 2 == 0 { (1400, 40_000) } else { (1100, 160_000) }
      expect send("link", "capacity {capacity}\n") == "plan {capacity} image={interval}\n"
      for _ in 0..10_000 {
        if timer.tick(interval) { bits += 16_000 }
      }

      wait(10s)
    }

    expect bits == 896_000  // There's room for 900,000.
  })
}

// The gateway's connection: stating a capacity, being replaced and falling silent.
import tasks
import server/scenarios { wait }
import ./helpers { connect_gateway, last_line, readings, receive, send, send_last, with_broker }

with scenarios

test "each capacity that the gateway states is answered with a plan" {
  with_broker(_ => {
    expect connect_gateway(2000) == "plan 2000\n"
    expect send("link", "capacity 0\ncapacity 0\r\n") == "plan 0\nplan 0\n"
  })
}

test "a capacity that can't be read ends the link, since the last one may be too high" {
  capacity = each("-1", "1.5", "1000000001", "99999999999999999999999")
  with_broker(_ => {
    _ = connect_gateway(2000)
    expect send_last("link", "capacity {capacity}\n") == "error bad-capacity\n"
  })
}

test "a new gateway replaces the old one" {
  with_broker(_ => {
    _ = connect_gateway(2000)
    expect connect_gateway(3000, "spare") == "plan 3000\n"
    expect send_last("link", "") == "error replaced\n"
    expect send("spare", "capacity 4000\n") == "plan 4000\n"
  })
}

test "a replaced gateway's capacity and readings are ignored, even if it had begun to send them" {
  line = each("capacity 0\n", "reading depth 0 stale\n")
  begun = each(0, line.size - 1)
  with_broker(_ => {
    _ = connect_gateway(2000)
    _ = send("ann", "subscribe depth 1000 1000\n")
    _ = send("link", line[..begun])
    expect connect_gateway(3000, "spare") == "plan 3000 depth=1000\n"
    expect send_last("link", line[begun..]) == "error replaced\n"
    expect send("spare", "reading depth 1000 fresh\n") == ""
    expect receive("ann") == "reading depth 1000 fresh\n"
  })
}

test "when a takeover races with the old gateway's lines, none of them counts after it" {
  with_broker(_ => {
    _ = connect_gateway(2000)
    _ = send("ann", "subscribe depth 1000 2000\n")
    (_, plans) = simulate(
      only: [],
      () => tasks.all(
        () => send(
          "link",
          List.filled_by(5, i => "capacity 2000\n" + readings("depth", [i])).join(""),
        ),
        () => connect_gateway(1050, "spare"),
      ),
    )

    expect plans + receive("spare") == "plan 1050 depth=2000\n"
    expect last_line(receive("ann")) == "active depth 2000"
  })
}

test "a gateway that's silent for a minute is dropped" {
  with_broker(_ => {
    _ = connect_gateway(2000)
    wait(55s)
    expect send("link", "capacity 2000\n") == "plan 2000\n"
    wait(61s)
    expect send_last("link", "") == "error idle\n"
  })
}

test "the plans that a silent gateway is sent don't keep it connected" {
  with_broker(_ => {
    _ = connect_gateway(2000)
    for interval in [1000, 2000, 3000] {
      expect send("ann", "subscribe depth {interval} 9000\n") == "ok\nactive depth {interval}\n"
      wait(21s)
    }

    expect receive("ann") == "suspended depth no-link\n"
  })
}

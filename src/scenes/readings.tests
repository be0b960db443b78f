// Which readings reach each scientist.
import server/scenarios { close }
import ./helpers { connect_gateway, readings, receive, send, send_last, with_broker }

with scenarios

fn seconds(first: Int, last: Int) -> List<Int> { List.filled_by(last - first + 1, i => first + i) }

test "a burst of readings is thinned for each scientist, and a suspended one gets none" {
  with_broker(_ => {
    _ = connect_gateway(1110)
    _ = send("ann", "subscribe depth 1000 1000\n")
    _ = send("bo", "subscribe depth 3500 9000\n")
    _ = send("cy", "subscribe temp 10000 10000\n")
    expect send("di", "subscribe depth 10 10\n") == "ok\nsuspended depth no-room\n"
    _ = receive("link")

    burst =
      readings("depth", [0, 1, 2, 3, 4, 5, 6]) + readings("temp", [0]) + readings("sonar", [0])
    expect send("link", burst) == ""
    expect receive("ann") == readings("depth", [0, 1, 2, 3, 4, 5, 6])
    expect receive("bo") == readings("depth", [0, 3, 6])
    expect receive("cy") == readings("temp", [0])
    expect receive("di") == ""
  })
}

test "thinning follows the plan as it changes, and readings stop at an unsubscribe" {
  with_broker(_ => {
    _ = connect_gateway(1100)
    _ = send("ann", "subscribe depth 1000 9000\n")
    _ = send("bo", "subscribe depth 3000 9000\n")
    _ = send("link", readings("depth", [0, 1]) + "capacity 1050\n" + readings("depth", [2, 4]))
    expect receive("bo")
      == readings("depth", [0]) + "active depth 2000\n" + readings("depth", [2, 4])

    expect send("bo", "unsubscribe depth\n") == "ok\n"
    _ = send("link", readings("depth", [6]))
    expect receive("bo") == ""
  })
}

test "when the plan slows, a reading that was held back goes out if the next would be too late" {
  is_fade = each(false, true)
  with_broker(_ => {
    _ = connect_gateway(2000)
    _ = send("ann", "subscribe depth 5000 5000\n")
    _ = send("bo", "subscribe depth 1000 1000\n")
    _ = send("link", readings("depth", [0, 1, 2, 3, 4]))
    expect receive("ann") == readings("depth", [0])

    if is_fade {
      expect send("link", "capacity 1020\n") == "plan 1020 depth=5000\n"
    } else {
      close("bo")
      expect receive("link") == "plan 2000 depth=5000\n"
    }

    expect receive("ann") == readings("depth", [4])
    _ = send("link", readings("depth", [9]))
    expect receive("ann") == readings("depth", [9])
  })
}

test "a reading that's earlier than the one that's held is passed on, and the held one never is" {
  stray = each(0, 1)
  with_broker(_ => {
    _ = connect_gateway(2000)
    _ = send("ann", "subscribe depth 5000 5000\n")
    _ = send("bo", "subscribe depth 1000 1000\n")
    _ = send("link", readings("depth", [0, 4, stray]) + "capacity 1020\n")
    expect receive("ann") == readings("depth", [0, stray])
  })
}

test "when the clock is set back, the next reading is passed on and thinning goes on from it" {
  restart = each(1, 0)
  is_link_lost = each(false, true)
  with_broker(_ => {
    _ = connect_gateway(1200)
    _ = send("bo", "subscribe depth 1000 1000\n")
    _ = send("ann", "subscribe depth 60000 60000\n")
    _ = send("link", readings("depth", seconds(0, 50)))
    expect receive("ann") == readings("depth", [0])
    if is_link_lost {
      close("link")
      expect receive("ann") == "suspended depth no-link\n"
      _ = connect_gateway(1200)
      expect receive("ann") == "active depth 60000\n"
    }

    _ = send("link", readings("depth", seconds(restart, 130)))
    expect receive("ann") == readings("depth", [restart, restart + 60, restart + 120])
  })
}

test "a repeated time isn't taken for a clock that was set back" {
  with_broker(_ => {
    _ = connect_gateway(1200)
    _ = send("bo", "subscribe depth 1000 1000\n")
    _ = send("ann", "subscribe depth 60000 60000\n")
    _ = send("link", readings("depth", [0, 0, 1, 1]))
    expect (receive("ann"), receive("bo")) == (readings("depth", [0]), readings("depth", [0, 1]))
  })
}

test "a suspension drops a held reading" {
  with_broker(_ => {
    _ = connect_gateway(1200)
    _ = send("bo", "subscribe depth 1000 1000\n")
    _ = send("ann", "subscribe depth 5000 5000\n")
    _ = send("link", readings("depth", [0, 4]))
    expect receive("ann") == readings("depth", [0])
    expect send("link", "capacity 1000\n") == "plan 1000\n"
    expect send("link", "capacity 1200\n") == "plan 1200 depth=1000\n"
    expect send("link", "capacity 1020\n") == "plan 1020 depth=5000\n"
    expect receive("ann") == "suspended depth no-room\nactive depth 5000\n"
  })
}

test "subscribing again doesn't restart thinning" {
  with_broker(_ => {
    _ = connect_gateway(1200)
    _ = send("bo", "subscribe depth 1000 1000\n")
    _ = send("ann", "subscribe depth 5000 5000\n")
    _ = send("link", readings("depth", [0, 1]))
    expect receive("ann") == readings("depth", [0])
    expect send("ann", "subscribe depth 3000 3000\n") == "ok\nactive depth 3000\n"
    _ = send("link", readings("depth", seconds(2, 6)))
    expect receive("ann") == readings("depth", [3, 6])
  })
}

test "a scientist who unsubscribes and comes back gets the very next reading" {
  with_broker(_ => {
    _ = connect_gateway(2000)
    _ = send("ann", "subscribe depth 1000 1000\n")
    _ = send("bo", "subscribe depth 5000 5000\n")
    _ = send("link", readings("depth", [0]))
    _ = send("bo", "unsubscribe depth\nsubscribe depth 5000 5000\n")
    _ = send("link", readings("depth", [1, 2]))
    expect receive("bo") == readings("depth", [1])
  })
}

test "a bad reading is refused without ending the link, and a scientist can't supply one" {
  with_broker(_ => {
    _ = send("ann", "subscribe depth 1000 1000\n")
    _ = connect_gateway(2000)
    _ = receive("ann")
    expect send("link", "reading oxygen 0 1\n") == "error unknown-measurement\n"
    expect send("link", "reading depth -1 1\n") == "error bad-timestamp\n"
    expect send_last("eve", readings("depth", [0])) == "error bad-line\n"
    _ = send("link", readings("depth", [1]))
    expect receive("ann") == readings("depth", [1])
  })
}

test "the largest time is passed on, and one more is refused" {
  with_broker(_ => {
    _ = connect_gateway(1200)
    _ = send("ann", "subscribe depth 1000 4000\n")
    _ = send("link", "reading depth 72057594037927936 x\n")
    expect receive("ann") == "reading depth 72057594037927936 x\n"
    expect send("link", "reading depth 72057594037927937 x\n") == "error bad-timestamp\n"
    expect send("link", "capacity 1200\n") == "plan 1200 depth=1000\n"
    expect receive("ann") == ""
  })
}

test "a value can't carry a control character to a scientist" {
  with_broker(_ => {
    _ = send("ann", "subscribe depth 1000 1000\n")
    _ = connect_gateway(2000)
    _ = receive("ann")
    expect send_last("link", "reading depth 0 1\rok\n") == "error bad-line\n"
    expect receive("ann") == "suspended depth no-link\n"
  })
}

// The lines of the protocol: their forms and sizes, which are refused, and how long one may take.
import server/scenarios { checkpoint, wait }
import ./helpers { connect_gateway, receive, send, send_last, token, with_broker }

with scenarios

test "a scientist can list the measurements" {
  with_broker(_ => {
    expect send("ann", "list\n") == "measurements depth=100 temp=100 sonar=1000\n"
  })
}

test "`link` can be a scientist's first line, takes no arguments, and isn't for the gateway" {
  with_broker(_ => {
    expect send("ann", "link\n") == "link down\n"
    _ = connect_gateway(0)
    expect send("bo", "link\n") == "link 0 0 0\n"
    expect send_last("ann", "link depth\n") == "error bad-line\n"
    expect send_last("link", "link\n") == "error bad-line\n"
  })
}

test "a line that isn't a command, or is too long, closes the connection" {
  with_broker(_ => {
    expect send_last("ann", "hello\nlist\n") == "error bad-line\n"
    expect send_last("bo", "x".repeat(5000)) == "error line-too-long\n"
  })
}

test "a refused command changes nothing, and the connection stays open" {
  with_broker(_ => {
    _ = connect_gateway(2000)
    _ = send("ann", "subscribe depth 1000 1000\n")
    _ = receive("link")
    expect send("ann", "subscribe oxygen 1 1\n") == "error unknown-measurement\n"
    for intervals in ["0 5", "5 4", "1s 2s", "-1 5", "1 86400001", "1 99999999999999999999"] {
      expect send("ann", "subscribe depth {intervals}\n") == "error bad-interval\n"
    }

    expect send("ann", "subscribe depth 1 1 urgent\n") == "error bad-importance\n"
    expect send("ann", "\nunsubscribe temp\n") == "error not-subscribed\n"
    expect send("bo", "unsubscribe depth\n") == "error not-subscribed\n"
    expect receive("link") == ""
  })
}

test "the first mistake in a command is the one that's named, and it isn't logged" {
  (who, line, code) = each(
    ("ann", "subscribe oxygen 0 0 urgent", "unknown-measurement"),
    ("ann", "subscribe Depth 1000 4000", "unknown-measurement"),
    ("ann", "subscribe depth 0 0 urgent", "bad-interval"),
    ("ann", "subscribe depth 1000 4000 HIGH", "bad-importance"),
    ("link", "reading oxygen -1 x", "unknown-measurement"),
  )
  with_broker(_ => {
    _ = connect_gateway(1200)
    since = checkpoint()
    expect send(who, line + "\n") == "error {code}\n"
    expect send("ann", "link\n") == "link 1200 1200 0\n"
    expect send("link", "capacity 1200\n") == "plan 1200\n"
    expect since.log_lines() == []
  })
}

test "spaces, tabs and leading zeros are allowed, and only a value is passed on as given" {
  with_broker(_ => {
    _ = connect_gateway(1200)
    expect send("ann", "  subscribe\tdepth  01000\t04000 \n") == "ok\nactive depth 1000\n"
    expect send("link", "reading\tdepth  007   06490.20\n") == "plan 1200 depth=1000\n"
    expect receive("ann") == "reading depth 7 06490.20\n"
    expect send("link", "capacity 01050\n") == "plan 1050 depth=2000\n"
  })
}

test "a client's line can have 4096 bytes before its ending, and no more" {
  ending = each("\n", "\r\n")
  with_broker(_ => {
    _ = connect_gateway(2000)
    _ = send("ann", "subscribe depth 1000 1000".pad_end(4096) + ending)
    reading = "reading depth 0 ".pad_end(4096, 'f')
    _ = send("link", reading + ending)
    expect receive("ann") == reading + "\n"

    too_long = reading + "f" + ending
    expect send_last("newcomer", too_long) == "error line-too-long\n"
    expect send_last("ann", too_long) == "error line-too-long\n"
    expect receive("link") == "plan 2000\n"
    expect send_last("link", too_long) == "error line-too-long\n"
  })
}

test "the longest lines that the broker sends arrive whole, at the sizes in README.md" {
  names = List.filled_by(1000, i => "m{i.zero_pad(31)}")
  with_broker(measurements: names.map(name => "{name} 16000\n").join(""), _ => {
    for i, share in names.chunks(100) {
      _ = send("s{i}", share.map(name => "subscribe {name} 86400000 86400000\n").join(""))
    }

    listed = "measurements" + names.map(name => " {name}=16000").join("")
    plan = "plan 1000000000" + names.map(name => " {name}=86400000").join("")
    expect (listed.size, plan.size) == (39_012, 42_015)
    expect send("ann", "list\n") == listed + "\n"
    expect connect_gateway(1_000_000_000) == plan + "\n"
  })
}

test "only a first line signs in, even after a blank one" {
  with_broker(_ => {
    _ = connect_gateway(1200)
    since = checkpoint()
    expect send_last("late", "\ngateway {token} 9000\n") == "error bad-line\n"
    expect since.log_lines() == [`closed 127.0.0.1 bad-line "[hidden]"`]
    expect receive("link") == ""
    expect send("ann", "link\n") == "link 1200 1200 0\n"
  })
}

test "a connection has a minute for its first line, even if it trickles in" {
  piece = each("", "l")
  with_broker(_ => {
    for _ in 0..5 {
      expect (send("ann", piece), send("bo", " ")) == ("", "")
      wait(9s)
    }

    expect receive("ann") == ""
    expect send("bo", "list\n").starts_with("measurements ")
    wait(5s)
    expect send_last("ann", "") == "error idle\n"
    expect send("bo", "list\n").starts_with("measurements ")
  })
}

test "after their first line a scientist may stay silent, even partway through a line" {
  with_broker(_ => {
    _ = send("ann", "list\nsubscribe dep")
    wait(5m)
    expect send("ann", "th 1000 1000\n") == "ok\nsuspended depth no-link\n"
  })
}

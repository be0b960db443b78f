// What the log says when a connection ends. secrecy.tests has what it mustn't say about a token.
import tasks
import server/scenarios { checkpoint, close, wait, write_bytes }
import ./helpers {
  closings, connect_gateway, connect_raw, large_readings, last_line, receive, send, send_last,
  token, with_broker,
}

with scenarios

test "a scientist's typo is quoted in the log, whichever line it is" {
  (before, after) = (each("", "link\n\n"), each("", "list\n"))
  with_broker(_ => {
    since = checkpoint()
    reply = send_last("ann", "{before}subscibe depth 1000 4000\n{after}")
    expect reply == if before == "" { "error bad-line\n" } else { "link down\nerror bad-line\n" }
    expect since.log_lines() == [`closed 127.0.0.1 bad-line "subscibe depth 1000 4000"`]
  })
}

test "the log quotes a capacity with a fraction, and says that the gateway is gone" {
  with_broker(_ => {
    _ = connect_gateway(1200)
    _ = send("ann", "subscribe depth 1000 4000\n")
    _ = receive("link")
    since = checkpoint()
    expect send_last("link", "capacity 1180.5\n") == "error bad-capacity\n"
    expect receive("ann") == "suspended depth no-link\n"
    expect closings(since) == [`closed 127.0.0.1 bad-capacity "capacity 1180.5"`]
    expect since.was_logged("the gateway is gone")
  })
}

test "a quote leaves out the line's ending" {
  line = each("reading depth 52000 6490.2 m", "")
  with_broker(_ => {
    _ = connect_gateway(1200)
    since = checkpoint()
    expect send_last("link", line + each("\r\n", "\n")) == "error bad-line\n"
    expect closings(since) == ["closed 127.0.0.1 bad-line \"{line}\""]
  })
}

test "the log hides a word of over 12 bytes, and has no quote for a line that's too long" {
  (size, logged) = each(
    (12, `bad-line "xxxxxxxxxxxx"`),
    (13, `bad-line "[hidden]"`),
    (4096, `bad-line "[hidden]"`),
    (4097, "line-too-long"),
    (5000, "line-too-long"),
  )
  with_broker(_ => {
    since = checkpoint()
    _ = send_last("ann", "x".repeat(size) + "\n")
    expect since.log_lines() == ["closed 127.0.0.1 {logged}"]
  })
}

test "the log hides a line with bytes that can't be printed" {
  with_broker(_ => {
    since = checkpoint()
    reply = write_bytes("ann", concat(["list", [27], "[2J", [255], "\n"]), 1s)
    expect reply.bytes().utf8_lossy() == "error bad-line\n"
    expect since.log_lines() == [`closed 127.0.0.1 bad-line "[hidden]"`]
  })
}

type Piece = noise(List<u8>) | space | gateway | list | capacity | token | most_of_token | padding
type Pieces = List<Piece> where it.size <= 8

fn Piece.bytes(self) -> List<u8> {
  match self {
    :noise(bytes) => bytes
    :space => concat([" "])
    :gateway => concat(["gateway "])
    :list => concat(["list\n"])
    :capacity => concat([" 1200\n"])
    :token => concat([token])
    :most_of_token => concat([token[..20]])
    :padding => concat(["x".repeat(30)])
  }
}

test "whatever a client sends, a closing error gets one printable line with no token in it" (
  pieces: Pieces,
) {
  with_broker(_ => {
    since = checkpoint()
    reply = write_bytes("ann", pieces.flat_map(piece => piece.bytes()) + ['\n'], 1s)
    code = last_line(reply.bytes().utf8_lossy()).strip_prefix("error ").map(word => copy word)
    wait(10s)
    expect closings(since).map(line => line.words().list()[2])
      == if reply.is_closed() and code is some(sent) { [sent] } else { [] }
    for line in since.log_lines() { expect line.bytes.all(byte => 32 <= byte < 127) }

    // A plain word could be a run of the token's digits or of its letters, but can't span two runs.
    for joint in ["9a", "f0"] { expect token.contains(joint) and not since.was_logged(joint) }
  })
}

test "when several are cut off at once, each gets one line, with what they sent" {
  with_broker(_ => {
    _ = connect_gateway(1200)
    since = checkpoint()
    sent = [("ann", "lisst"), ("bo", "list\nlinc"), ("cy", "x".repeat(5000)), ("link", "capacity")]
    _ = simulate(only: [], () => tasks.map(sent, ((who, text)) => send_last(who, text + "\n")))
    wait(2m)
    expect closings(since).sorted() == [
      `closed 127.0.0.1 bad-line "capacity"`,
      `closed 127.0.0.1 bad-line "linc"`,
      `closed 127.0.0.1 bad-line "lisst"`,
      "closed 127.0.0.1 line-too-long",
    ]
  })
}

test "an error that leaves the connection open isn't logged, nor is hanging up or a shutdown" {
  with_broker(broker => {
    _ = connect_gateway(1200)
    since = checkpoint()
    expect send("ann", "subscribe depht 1000 4000\n") == "error unknown-measurement\n"
    expect send("ann", "subscribe depth 4000 1000\n") == "error bad-interval\n"
    expect send("link", "reading depth -1 1\n") == "error bad-timestamp\n"
    _ = send("bo", "subscibe")
    _ = send("cy", "list\n")
    close("ann")
    close("bo")
    wait(5s)
    expect since.log_lines() == []

    broker.signal(:term)
    expect broker.wait_for_exit(30s) == 0
    expect closings(since) == []
  })
}

type Ending = hangs_up | resets | stops_reading | mistypes | overlong_line
type UnreadCount = Int where 0 <= it <= 200

test "however a scientist's subscriptions end, the log has one line for it, unless they hung up" (
  ending: Ending,
  unread: UnreadCount,
  is_mid_line: Bool,
) {
  with_broker(_ => {
    _ = connect_gateway(2000)
    since = checkpoint()
    ann = connect_raw("subscribe depth 1000 1000\n" + if is_mid_line { "subscr" } else { "" })
    expect receive("link") == "plan 2000 depth=1000\n"

    count = match ending {
      :hangs_up => 0
      :stops_reading => unread + 20  // That's more than her socket holds.
      :resets | :mistypes | :overlong_line => unread
    }

    var plans = send("link", large_readings(count))
    match ending {
      :hangs_up => Net.shutdown(ann)
      :resets => {
        Net.reset_on_close(ann)
        Net.close(ann)
      }
      :stops_reading => {}
      :mistypes => _ = Net.write(ann, "oops\n")
      :overlong_line => _ = Net.write(ann, "x".repeat(5000) + "\n")
    }

    for _ in 0..4 {
      wait(30s)
      plans.add(send("link", "capacity 2000\n"))
    }

    expect last_line(plans) == "plan 2000"
    expect closings(since).size == if ending is :hangs_up { 0 } else { 1 }
  })
}

test "a replaced gateway is logged once, whether or not it was sending a line" {
  line = each("", "capacity 1200\n", "reading depth 0 1\n")
  with_broker(_ => {
    _ = connect_gateway(1200)
    since = checkpoint()
    _ = simulate(
      only: [],
      () => tasks.all(() => send("link", line.repeat(5)), () => connect_gateway(1200, "spare")),
    )

    wait(5s)
    expect closings(since) == ["closed 127.0.0.1 replaced"]
  })
}

test "a connection that's silent, or whose line is too long, is logged with no line" {
  with_broker(_ => {
    since = checkpoint()
    _ = connect_gateway(1200)
    _ = send("ann", "subscr")
    _ = send("bo", "list\n")
    expect send_last("bo", "x".repeat(5000) + "\n") == "error line-too-long\n"
    expect closings(since) == ["closed 127.0.0.1 line-too-long"]

    wait(2m)
    expect (send_last("link", ""), send_last("ann", "")) == ("error idle\n", "error idle\n")
    expect closings(since)[1..] == ["closed 127.0.0.1 idle", "closed 127.0.0.1 idle"]
  })
}

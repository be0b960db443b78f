// These tests run the real main on a simulated network and clock.
import server/scenarios { checkpoint, close, send_sigterm, wait, write_bytes }

const token = "0123456789abcdef0123456789abcdef"

// The crew has 1000 bit/s. Depth or temp takes 100 at one reading a second.
fn with_broker(scene: fn()) {
  scenarios.run(
    main,
    settings: [
      "--listen",
      "127.0.0.1:8090",
      "--catalog",
      "catalog.txt",
      "--crew-reserve",
      "1000",
      "GATEWAY_TOKENS=ship:{token}",
    ],
    files: [("catalog.txt", "depth 100\ntemp 100\nsonar 1000\n")],
    scene,
  )
}

// Sends text on the named connection, which stays open, and returns what arrives within a second.
fn send(connection: Str, text: Str) -> Text {
  write_bytes(connection, text, 1s).bytes().utf8_lossy()
}

fn receive(connection: Str) -> Text { send(connection, "") }

fn connect_gateway(capacity: Int, connection: Str = "link") -> Text {
  send(connection, "gateway {token} {capacity}\n")
}

// Sends text, and expects the broker to close the connection after its reply.
fn send_last(connection: Str, text: Str) -> Text {
  reply = write_bytes(connection, text, 1s)
  expect reply.is_closed()
  reply.bytes().utf8_lossy()
}

test "a scientist can list the measurements" with scenarios {
  with_broker(() => {
    expect send("ann", "list\n") == "measurements depth=100 temp=100 sonar=1000\n"
  })
}

test "a line that isn't a command, or is too long, closes the connection" with scenarios {
  with_broker(() => {
    expect send_last("ann", "hello\nlist\n") == "error bad-line\n"
    expect send_last("bo", "x".repeat(5000)) == "error line-too-long\n"
  })
}

test "a shutdown doesn't wait for idle clients" with scenarios {
  with_broker(() => {
    _ = send("ann", "list\n")
    since = checkpoint()
    send_sigterm()
    expect since.exit_codes() == [0]
    expect checkpoint().at - since.at < 1000
  })
}

test "each capacity that the gateway states is answered with a plan" with scenarios {
  with_broker(() => {
    expect connect_gateway(2000) == "plan 2000\n"
    expect send("link", "capacity 0\ncapacity 0\r\n") == "plan 0\nplan 0\n"
  })
}

test "nobody becomes the gateway without its token, which isn't logged" with scenarios {
  with_broker(() => {
    since = checkpoint()
    _ = connect_gateway(2000)
    expect send_last("eve", "gateway guess 9000\ncapacity 9000\n") == "error bad-token\n"
    expect send_last("mal", "capacity 9000\n") == "error bad-line\n"
    expect send("link", "capacity 2000\n") == "plan 2000\n"
    expect since.places_reached(token) == []
  })
}

test "a capacity that can't be read ends the link, since the last one may be too high"
    with scenarios {
  capacity = each("-1", "1.5", "1000000001", "99999999999999999999999")
  with_broker(() => {
    _ = connect_gateway(2000)
    expect send_last("link", "capacity {capacity}\n") == "error bad-capacity\n"
  })
}

test "a new gateway replaces the old one" with scenarios {
  with_broker(() => {
    _ = connect_gateway(2000)
    expect connect_gateway(3000, "spare") == "plan 3000\n"
    expect send_last("link", "") == "error replaced\n"
    expect send("spare", "capacity 4000\n") == "plan 4000\n"
  })
}

test "a gateway that's silent for a minute is dropped" with scenarios {
  with_broker(() => {
    _ = connect_gateway(2000)
    wait(55s)
    expect send("link", "capacity 2000\n") == "plan 2000\n"
    wait(61s)
    expect send_last("link", "") == "error idle\n"
  })
}

// These tests run the real main on a simulated network and clock.
import server/scenarios { checkpoint, send_sigterm, write_bytes }

fn with_broker(scene: fn()) {
  scenarios.run(
    main,
    settings: ["--listen", "127.0.0.1:8090", "--catalog", "catalog.txt"],
    files: [("catalog.txt", "depth 100\ntemp 100\nsonar 1000\n")],
    scene,
  )
}

// Sends text on the named connection, which stays open, and returns what arrives within a second.
fn send(connection: Str, text: Str) -> Text {
  write_bytes(connection, text, 1s).bytes().utf8_lossy()
}

// Sends text, and expects the broker to close the connection after its reply.
fn send_last(connection: Str, text: Str) -> Text {
  reply = write_bytes(connection, text, 1s)
  expect reply.is_closed()
  reply.bytes().utf8_lossy()
}

test "a scientist can list the measurements" with scenarios {
  with_broker(() => {
    expect send("ann", "list\n") == "measurements depth=100 temp=100 sonar=1000\n"
  })
}

test "a line that isn't a command, or is too long, closes the connection" with scenarios {
  with_broker(() => {
    expect send_last("ann", "hello\nlist\n") == "error bad-line\n"
    expect send_last("bo", "x".repeat(5000)) == "error line-too-long\n"
  })
}

test "a shutdown doesn't wait for idle clients" with scenarios {
  with_broker(() => {
    _ = send("ann", "list\n")
    since = checkpoint()
    send_sigterm()
    expect since.exit_codes() == [0]
    expect checkpoint().at - since.at < 1000
  })
}

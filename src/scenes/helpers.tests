// What every scene shares. A scene runs the real main on a simulated network and clock.
import net
import server/scenarios { Checkpoint, HostProcess, start_command, wait, write_bytes }
import ../main

pub const token = "0123456789abcdef0123456789abcdef"

// The crew has 1000 bit/s. Depth or temp takes 100 at one reading a second.
pub const catalog_text = "depth 100\ntemp 100\nsonar 1000\n"
pub const usual_options = "--listen 127.0.0.1:8090 --catalog catalog.txt --crew-reserve 1000"

// Starts a broker with `tokens` as GATEWAY_TOKENS, and runs the scene whether or not it came up.
pub fn with_broker(
  options: Str = "",
  measurements: Str = catalog_text,
  tokens: Str = "ship:{token}",
  scene: fn(HostProcess),
) {
  scenarios.run(
    main.main,
    autostart: false,
    settings: ["GATEWAY_TOKENS={tokens}"],
    files: [("catalog.txt", measurements)],
    () => {
      broker = start_command("{usual_options} {options}")
      wait(1s)
      scene(broker)
    },
  )
}

// Sends text on the named connection, which stays open, and returns what arrives within a second.
pub fn send(connection: Str, text: Str) -> Text {
  write_bytes(connection, text, 1s).bytes().utf8_lossy()
}

pub fn receive(connection: Str) -> Text { send(connection, "") }

// Sends text, and expects the broker to close the connection after its reply.
pub fn send_last(connection: Str, text: Str) -> Text {
  reply = write_bytes(connection, text, 1s)
  expect reply.is_closed()
  reply.bytes().utf8_lossy()
}

pub fn connect_gateway(capacity: Int, connection: Str = "link") -> Text {
  send(connection, "gateway {token} {capacity}\n")
}

// Sends text on a new socket and reads nothing, for a scene that needs more than `send` can do.
pub fn connect_raw(text: Str) -> net.Conn {
  socket = net.connect("127.0.0.1", 8090) catch e { panic("can't connect: {e}") }
  _ = Net.write(socket, text)
  socket
}

// The lines of the readings that were taken at these seconds.
pub fn readings(name: Str, seconds: [Int]) -> Text {
  seconds.map(second => "reading {name} {second * 1000} v{second}\n").join("")
}

// A run of depth readings, a second apart. Each has 4,000 bytes, so a few of them fill a socket.
pub fn large_readings(count: Int, first_second: Int = 0) -> Text {
  value = "f".repeat(4000)
  List.filled_by(count, i => "reading depth {(first_second + i) * 1000} {value}\n").join("")
}

pub fn last_line(text: Str) -> Text { text.lines().last() else "" }

// The log's `closed` lines.
pub fn closings(since: Checkpoint) -> List<Text> {
  since.log_lines().filter(line => line.starts_with("closed"))
}

// Checks a plan as the gateway would, from the line alone: over an hour, its readings and the
// crew's share have to fit the capacity that it names.
pub fn is_affordable(line: Str) -> Bool {
  words = line.words().list()
  capacity = words[1].to_int() else panic("no capacity")
  bits = words[2..].sum(entry => {
    (name, interval) = entry.cut('=')
    count = 3_600_000 / (interval?.to_int() else panic("no interval"))
    count * if name == "sonar" { 1000 } else { 100 }
  })

  bits == 0 or bits + 1000 * 3600 <= capacity * 3600
}

// Runs the built broker at its limits: 1000 measurements, and 200 scientists with 100 subscriptions
// each. Half of the scientists then stop reading during a flood of the longest readings, and the
// link fades until there's room for only one measurement. It then recovers, and the plan settles.
import exec
import io
import net
import settings
import streams { LineReader }
import tasks

const token = "0123456789abcdef0123456789abcdef"
const scientist_count = 200
const reading_count = 1500

unique type Client { socket: net.Conn, lines: LineReader }

fn Client.new(port: net.Port) -> Client {
  Client { socket: net.connect("127.0.0.1", port), lines: LineReader.new_fail_fast(1 << 20) }
}

fn Client.send(self, text: Str) { @socket.add(text.bytes) }

// Skips lines until one that starts with `prefix`, and returns it.
fn Client.wait_for(edit self, prefix: Str) -> Text {
  while @socket.next_line(edit @lines) {
    if @lines.line().starts_with(prefix) { return @lines.line().utf8_lossy() }
    if @lines.line().starts_with("error") { panic("got {@lines.line().utf8_lossy()}") }
  }

  panic("the connection closed before {prefix}")
}

fn name(index: Int) -> Text { "m{index.zero_pad(31)}" }

// Everyone wants the first measurement, and 99 of the others.
fn subscribe_to_all(edit client: Client, number: Int) {
  client.send("subscribe {name(0)} 1000 1000 high\n")
  for i in 0..99 {
    wanted = name(1 + (number * 99 + i) % 999)
    importance = ["high", "normal", "low"][(number + i) % 3]
    client.send("subscribe {wanted} {1000 + number * 7 + i} {600_000 + number} {importance}\n")
  }

  for _ in 0..100 { _ = client.wait_for("ok") }
}

fn flood(edit gateway: Client, edit readers: [Client], from: Int) {
  value = "f".repeat(4000)
  gateway.send(List.filled_by(100, i => "reading {name(0)} {(from + i) * 1000} {value}\n").join(""))
  tasks.each(edit readers, (_, reader) => {
    for i in from..from + 100 {
      if reader.wait_for("reading") != "reading {name(0)} {i * 1000} {value}" { panic("lost {i}") }
    }
  })
}

fn recover(edit gateway: Client, edit scientist: Client) {
  stated_at = Clock.monotonic()
  gateway.send("capacity 100000\n")
  jumped = gateway.wait_for("plan 100000")
  if gateway.wait_for("plan 100000") == jumped { panic("the plan didn't settle") }
  if Clock.monotonic() - stated_at < 1s { panic("the plan settled early") }
  scientist.send("link\n")
  if scientist.wait_for("link") != "link 100000 100000 0" { panic("the wrong capacities") }
}

fn main() {
  program = Env.get("PROGRAM") else panic("PROGRAM isn't set")
  port = settings.port("PORT") else panic("PORT isn't set")
  io.save("catalog.txt", List.filled_by(1000, i => "{name(i)} {16 + i}\n").join(""))
  command = exec.any_program("env", [
    "GATEWAY_TOKENS=ship:{token}",
    copy Str(program),
    "--listen",
    "127.0.0.1:{port}",
    "--catalog",
    "catalog.txt",
    "--crew-reserve",
    "1000",
    "--wobble",
    "10",
    "--settle",
    "1",
  ])
  :started(server) = exec.start(command, exec.Start { output: :pipe, error: :inherit })
    else panic("the broker didn't start")
  if Exec.stream(server, :output)?.next() is none { panic("the broker didn't start") }

  var gateway = Client(port), scientists = List<Client>()
  gateway.send("gateway {token} 0\n")
  for first in 0..scientist_count by 10 {
    // The last ten join a link that's short of room, where each request changes most intervals.
    capacity = if first + 10 < scientist_count { 1_000_000_000 - first } else { 100_000 }
    gateway.send("capacity {capacity}\n")
    _ = gateway.wait_for("plan {capacity}")
    for _ in 0..10 { scientists.push(Client(port)) }
    tasks.each(
      edit scientists[first..first + 10],
      (i, client) => subscribe_to_all(edit client, first + i),
    )
  }

  scientists[0].send("subscribe {name(999)} 1000 1000\n")
  if scientists[0].wait_for("error") != "error too-many-subscriptions" { panic("no quota") }

  for from in 0..reading_count by 100 { flood(edit gateway, edit scientists[..100], from) }

  gateway.send("capacity 1016\n")
  if gateway.wait_for("plan 1016") != "plan 1016 {name(0)}=1000" { panic("the wrong plan") }
  for edit scientist in scientists[..100] {
    for _ in 0..99 { _ = scientist.wait_for("suspended") }
  }

  recover(edit gateway, edit scientists[0])
  if exec.stop(server, :term, 10s) is not :exited(0) { panic("the broker didn't stop cleanly") }
}

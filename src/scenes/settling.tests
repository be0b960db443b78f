// Holding the plan steady: how the working capacity falls, jumps and settles on the broker's clock.
import random
import tasks
import server/scenarios { HostProcess, checkpoint, close, move_clock, wait, write_bytes }
import ./helpers {
  connect_gateway, is_affordable, last_line, receive, send, send_last, token, with_broker,
}

with scenarios

// Ann has all of a link of 1100, and would take 1000 more.
fn with_ann_on_link(options: Str = "--wobble 10 --settle 4", scene: fn(HostProcess)) {
  with_broker(options, "depth 100\ntemp 100\n", broker => {
    expect connect_gateway(1100) == "plan 1100\n"
    expect send("ann", "subscribe depth 100 4000\n") == "ok\nactive depth 1000\n"
    expect receive("link") == "plan 1100 depth=1000\n"
    scene(broker)
  })
}

type Stopwatch { started: MonotonicTime }

fn Stopwatch.new() -> Stopwatch { Stopwatch { started: Clock.monotonic() } }

fn Stopwatch.elapsed(self) -> Duration { Clock.monotonic() - @started }

fn Stopwatch.send_at(self, time: Duration, connection: Str, text: Str) -> Text {
  expect @elapsed() <= time
  wait(time - @elapsed())
  send(connection, text)
}

// Expects silence on the connection until this time, and returns what arrives then.
fn Stopwatch.receive_at(self, time: Duration, connection: Str) -> Text {
  expect write_bytes(connection, "", time - @elapsed() - 10ms).bytes().is_empty()
  write_bytes(connection, "", 20ms).bytes().utf8_lossy()
}

test "while the capacity wobbles, the plan stays at its lowest" {
  with_ann_on_link(_ => {
    expect send("link", "capacity 1200\n") == "plan 1200 depth=1000\n"
    expect send("ann", "link\n") == "link 1200 1100 4\n"
    expect send("link", "capacity 1080\n") == "plan 1080 depth=1250\n"
    expect receive("ann") == "active depth 1250\n"
    expect send("ann", "link\n") == "link 1080 1080 0\n"
    expect send("link", "capacity 1200\n") == "plan 1200 depth=1250\n"
    expect send("link", "capacity 1080\n") == "plan 1080 depth=1250\n"
    expect receive("ann") == ""
  })
}

test "without a wobble, the plan follows the stated capacity at once" {
  with_ann_on_link(each("", "--wobble 0", "--settle 4"), _ => {
    expect send("link", "capacity 1200\n") == "plan 1200 depth=500\n"
    expect receive("ann") == "active depth 500\n"
    expect send("ann", "link\n") == "link 1200 1200 0\n"
  })
}

test "the plan settles to the lowest capacity that stood, with nobody sending anything" {
  with_ann_on_link(_ => {
    watch = Stopwatch()
    expect watch.send_at(0s, "link", "capacity 1200\n") == "plan 1200 depth=1000\n"
    expect watch.send_at(1s, "link", "capacity 1125\n") == "plan 1125 depth=1000\n"
    expect watch.send_at(2s, "link", "capacity 1200\n") == "plan 1200 depth=1000\n"
    expect watch.receive_at(4s, "link") == "plan 1200 depth=800\n"
    expect receive("ann") == "active depth 800\n"
    expect watch.receive_at(8s, "ann") == "active depth 500\n"
    expect receive("link") == "plan 1200 depth=500\n"
  })
}

test "the wait starts afresh after the two capacities were equal" {
  with_ann_on_link(_ => {
    watch = Stopwatch()
    expect watch.send_at(0s, "link", "capacity 1200\n") == "plan 1200 depth=1000\n"
    expect watch.send_at(1s, "link", "capacity 1100\n") == "plan 1100 depth=1000\n"
    expect watch.send_at(2s, "link", "capacity 1200\n") == "plan 1200 depth=1000\n"
    expect watch.receive_at(6s, "link") == "plan 1200 depth=500\n"
    expect receive("ann") == "active depth 500\n"
  })
}

test "after a fade the plan jumps most of the way back, and each jump restarts the wait" {
  with_ann_on_link(_ => {
    expect send("link", "capacity 500\n") == "plan 500\n"
    expect receive("ann") == "suspended depth no-room\n"
    watch = Stopwatch()
    expect send("link", "capacity 2001\n") == "plan 2001 depth=125\n"
    expect receive("ann") == "active depth 125\n"
    expect send("ann", "link\n") == "link 2001 1801 4\n"
    expect watch.send_at(2s, "link", "capacity 2100\n") == "plan 2100 depth=113\n"
    expect receive("ann") == "active depth 113\n"
    expect watch.receive_at(6s, "link") == "plan 2100 depth=100\n"
    expect receive("ann") == "active depth 100\n"
  })
}

test "settling can resume one scientist, slow others and release a held reading" {
  with_broker("--wobble 10 --settle 4", "depth 100\ntemp 100\n", _ => {
    _ = connect_gateway(1140)
    _ = send("ann", "subscribe depth 2000 2000\n")
    expect send("bo", "subscribe depth 500 2000\n") == "ok\nactive depth 715\n"
    expect receive("ann") == "active depth 1430\n"
    expect last_line(receive("link")) == "plan 1140 depth=715"

    watch = Stopwatch()
    expect watch.send_at(0s, "link", "capacity 1150\n") == "plan 1150 depth=715\n"
    expect watch.send_at(1s, "cy", "subscribe temp 1000 1000\n") == "ok\nsuspended temp no-room\n"
    expect watch.send_at(1500ms, "cy", "link\n") == "link 1150 1140 3\n"
    expect watch.send_at(2s, "link", "reading depth 0 a\nreading depth 715 b\n") == ""
    expect receive("ann") == "reading depth 0 a\n"
    expect receive("bo") == "reading depth 0 a\nreading depth 715 b\n"

    expect watch.receive_at(4s, "link") == "plan 1150 depth=2000 temp=1000\n"
    expect (receive("cy"), receive("bo")) == ("active temp 1000\n", "active depth 2000\n")
    expect receive("ann") == "active depth 2000\nreading depth 715 b\n"
  })
}

test "a gateway that takes over carries on with the same wait" {
  with_ann_on_link(_ => {
    watch = Stopwatch()
    _ = send("link", "capacity 1200\n")
    expect watch.send_at(2s, "spare", "gateway {token} 1200\n") == "plan 1200 depth=1000\n"
    expect send_last("link", "") == "error replaced\n"
    expect receive("ann") == ""
    expect watch.receive_at(4s, "spare") == "plan 1200 depth=500\n"
    expect receive("ann") == "active depth 500\n"
  })
}

test "nothing from before an outage counts" {
  with_ann_on_link(_ => {
    watch = Stopwatch()
    _ = send("link", "capacity 1200\n")
    wait(1s - watch.elapsed())
    close("link")
    expect receive("ann") == "suspended depth no-link\n"
    expect send("ann", "link\n") == "link down\n"
    expect watch.send_at(2s, "spare", "gateway {token} 1160\n") == "plan 1160 depth=625\n"
    expect receive("ann") == "active depth 625\n"
    expect watch.send_at(3s, "spare", "capacity 1200\n") == "plan 1200 depth=625\n"
    expect watch.receive_at(7s, "spare") == "plan 1200 depth=500\n"
    expect receive("ann") == "active depth 500\n"
  })
}

test "a settling that changes no interval is only seen by asking" {
  with_broker("--wobble 10 --settle 4", _ => {
    _ = send("ann", "subscribe depth 1000 1000\n")
    _ = connect_gateway(1100)
    _ = receive("ann")
    watch = Stopwatch()
    expect send("link", "capacity 1200\n") == "plan 1200 depth=1000\n"
    expect watch.send_at(1s, "ann", "link\n") == "link 1200 1100 3\n"
    expect watch.send_at(3990ms, "ann", "link\n") == "link 1200 1100 1\n"
    expect (receive("link"), receive("ann")) == ("", "")
    expect send("ann", "link\n") == "link 1200 1200 0\n"
  })
}

test "settling doesn't keep a silent gateway connected" {
  with_ann_on_link("--wobble 10 --settle 50", _ => {
    watch = Stopwatch()
    _ = send("link", "capacity 1200\n")
    expect watch.receive_at(50s, "link") == "plan 1200 depth=500\n"
    expect watch.receive_at(60s, "link") == "error idle\n"
  })
}

test "the wait is five minutes by default, however the ship's clocks are set" {
  shift = each(1h, -1h)
  with_ann_on_link("--wobble 10", _ => {
    watch = Stopwatch()
    _ = send("link", "capacity 1200\n")
    move_clock(shift)
    for i in 1..=5 {
      expect watch.send_at(50s * i, "link", "capacity 1200\n") == "plan 1200 depth=1000\n"
    }

    expect watch.receive_at(300s, "link") == "plan 1200 depth=500\n"
  })
}

test "a shutdown doesn't wait for the capacity to settle" {
  with_ann_on_link("--wobble 50 --settle 3600", broker => {
    expect send("link", "capacity 2200\n") == "plan 2200 depth=1000\n"
    since = checkpoint()
    broker.signal(:term)
    expect broker.wait_for_exit(1s) == 0
    expect checkpoint().at - since.at < 1000
  })
}

test "a fade that races with a settling leaves no plan that the link can't afford" {
  moment = 3995ms + 1ms * each(0..10)
  with_ann_on_link(_ => {
    watch = Stopwatch()
    _ = send("link", "capacity 1200\n")
    wait(moment - watch.elapsed())
    (plans, notices, reply) = simulate(
      only: [],
      () => tasks.all(
        () => send("link", "capacity 1050\n"),
        () => send("ann", "subscribe depth 200 4000\n"),
        () => send("bo", "link\n"),
      ),
    )

    wait(10s)
    all_plans = plans + receive("link")
    for line in all_plans.lines() { expect is_affordable(line) }
    expect last_line(all_plans) == "plan 1050 depth=2000"
    expect last_line(notices + receive("ann")) == "active depth 2000"
    expect ["link 1200 1100 1\n", "link 1200 1200 0\n", "link 1050 1050 0\n"].has(
      reply + receive("bo")
    )
  })
}

// Returns how often the intervals change during an hour in which the capacity stays within 5% of
// 1500.
fn count_plans_in_a_dive(seed: u64) -> Int {
  _ = connect_gateway(1500)
  _ = send("ann", "subscribe depth 100 4000\n")
  _ = send("bo", "subscribe sonar 1000 20000\n")
  _ = receive("link")
  var rng = random.new(seed), intervals = List<Text>()
  for _ in 0..360 {
    wait(10s)
    for line in send("link", "capacity {1425 + rng.below(151)}\n").lines() {
      expect is_affordable(line)
      intervals.push(line.words().list()[2..].join(" "))
    }
  }

  intervals.dedup()
  intervals.size - 1
}

test "over an hour's dive, a wobble of 10 spares the submersible nine in ten new plans" {
  seed = u64(each(1, 2, 3))
  with_broker(_ => { expect count_plans_in_a_dive(seed) > 350 })
  with_broker("--wobble 10", _ => { expect count_plans_in_a_dive(seed) < 35 })
}

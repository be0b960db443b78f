import ./submersible { Timer }

// A replaced gateway's connection usually closes before it reads another line, so these call the
// broker as one that had just read it would.
const depth = 0

fn new_broker(measurements: Catalog, crew_reserve: BitsPerSecond) -> Broker {
  Broker {
    schedule: Frozen.of(Schedule(measurements, crew_reserve, Damping { wobble: 0, settle: 300s })),
  }
}

test "a replaced gateway can't state the capacity, supply a reading or take the link down" {
  var broker = new_broker(catalog.parse("depth 100"), 1000)
  var tx = Tx.for_test()
  ann = broker.join()
  request = Request { measurement: depth, desired: 1000, slowest: 1000, importance: :normal }
  broker.subscribe(edit tx, ann, request)
  first = broker.connect_gateway(edit tx, 2000)
  second = broker.connect_gateway(edit tx, 3000)
  _ = broker.take_news(ann)

  reading = Reading { measurement: depth, taken: 0, value: "1" }
  expect broker.set_capacity(edit tx, first, 0) fails :replaced
  expect broker.fan_out(edit tx, first, reading) fails :replaced
  expect broker.take_plan(first) fails :replaced
  broker.disconnect_gateway(edit tx, first)
  expect not broker.has_news_for(ann)

  expect broker.take_plan(second) == "plan 3000 depth=1000\n"
  broker.fan_out(edit tx, second, reading)
  expect broker.take_news(ann) == ("reading depth 0 1\n", false)
}

test "a scientist who asks before a late timer has run isn't given a wait that's over" {
  schedule = Schedule(catalog.parse("depth 100"), 1000, Damping { wobble: 10, settle: 4s })
  var broker = Broker { schedule: Frozen.of(schedule) }, tx = Tx.for_test()
  gateway = broker.connect_gateway(edit tx, 1100)
  ann = broker.join()
  request = Request { measurement: depth, desired: 100, slowest: 4000, importance: :normal }
  broker.subscribe(edit tx, ann, request)
  broker.set_capacity(edit tx, gateway, 1200)
  _ = (broker.take_news(ann), broker.take_plan(gateway))

  broker.describe_link(edit tx, ann, Clock.monotonic() + 5s)
  expect broker.take_news(ann) == ("active depth 500\nlink 1200 1200 0\n", false)
  expect broker.take_plan(gateway) == "plan 1200 depth=500\n"
}

test "the most that one change can release fits in an outbox" {
  count = max_subscriptions_each
  sensors = catalog.parse(List.filled_by(count, i => "m{i.zero_pad(31)} 1\n").join(""))
  var broker = new_broker(sensors, 0), tx = Tx.for_test()
  gateway = broker.connect_gateway(edit tx, 1_000_000)
  (ann, bo) = (broker.join(), broker.join())
  value = "f".repeat(protocol.max_line_size - "reading  0 ".size - 32)
  for measurement in 0..count {
    for (id, ms) in [(ann, 5), (bo, 2)] {
      broker.subscribe(edit tx, id, Request {
        measurement,
        desired: ms,
        slowest: ms,
        importance: :low,
      })
    }

    for taken in [0, 2] {
      broker.fan_out(edit tx, gateway, Reading { measurement, taken, value })
    }

    _ = broker.take_news(ann)
  }

  broker.leave(edit tx, bo)
  (news, is_too_slow) = broker.take_news(ann)
  expect not is_too_slow
  expect news.count("reading ") == count
}

type Seat = Int where 0 <= it <= 2
type Milliseconds = Int where 1 <= it <= 30
type Budget = Int where 0 <= it <= 300

type Change =
  | subscribe(Seat, Milliseconds, Milliseconds)
  | unsubscribe(Seat)
  | leave(Seat)
  | capacity(Budget)
  | lose_gateway
  | set_clock_back(Milliseconds)  // The next reading is stamped this much earlier than the last.

// Each change, and how long the dive goes on after it.
type Changes = List<(Change, Milliseconds)> where it.size <= 24

// What one scientist has asked for, and can tell from the lines that they're sent. Their times are
// the true ones, which each reading has as its value.
data Observer {
  id: ScientistId,
  slowest: Int? = none,
  active_since: Int? = none,
  stricter_since: Int = 0,
  missed_setback: Bool = false,
  last_taken: Int = -1,
  deadline: Int? = none,  // For their next reading.
}

// A submersible that follows each plan exactly, over a link that loses nothing.
type Dive {
  broker: Broker,
  gateway: GatewayId? = none,
  observers: List<Observer> = [],
  now: Size = 0,
  timer: Timer = Timer(),
  last_reading: Int = 0,
  clock_offset: Int = 10_000,
  setback: Milliseconds? = none,
}

fn Dive.apply(edit self, change: Change) {
  var tx = Tx.for_test()
  match change {
    :subscribe(seat, a, b) => {
      request = Request {
        measurement: depth,
        desired: min(a, b),
        slowest: max(a, b),
        importance: :normal,
      }

      @broker.subscribe(edit tx, @observers[seat].id, request)
      edit observer = @observers[seat]
      if observer.slowest is some(before) and request.slowest < before {
        observer.stricter_since = @now
      }

      // A stricter request counts from when it's made, but doesn't put off a reading that's owed.
      observer.slowest = request.slowest
      began = max(observer.last_taken, observer.active_since else 0)
      observer.deadline =
        observer.deadline.map(at => min(max(at, began + request.slowest), @now + request.slowest))
    }
    :unsubscribe(seat) => if @observers[seat].slowest is not none {
      @broker.unsubscribe(edit tx, @observers[seat].id, depth)
      @observers[seat] = Observer { id: @observers[seat].id }
    }
    :leave(seat) => {
      @broker.leave(edit tx, @observers[seat].id)
      @observers[seat] = Observer { id: @broker.join() }
    }
    :capacity(budget) => match @gateway {
      some(id) => @broker.set_capacity(edit tx, id, budget)
      none => @gateway = @broker.connect_gateway(edit tx, budget)
    }
    :lose_gateway => if @gateway.take() is some(id) { @broker.disconnect_gateway(edit tx, id) }
    :set_clock_back(ms) => @setback = ms
  }

  @observe()
}

fn Dive.tick(edit self) {
  @now += 1
  if @timer.tick(@broker.schedule.plan.interval(depth)) {
    var tx = Tx.for_test()
    gateway = @gateway else panic("there's a plan without a gateway")
    if @setback.take() is some(ms) { @set_clock_back(ms) }
    for edit observer in @observers { observer.excuse_missed_setback(@now) }
    reading = Reading { measurement: depth, taken: @now + @clock_offset, value: "{@now}" }
    @broker.fan_out(edit tx, gateway, reading)
    @last_reading = @now
  }

  @observe()
}

fn Dive.set_clock_back(edit self, ms: Milliseconds) {
  @clock_offset -= @now - @last_reading + ms

  for edit observer in @observers {
    was_active = observer.active_since is some(since) and since < @last_reading
    if not was_active { observer.missed_setback = true }
  }
}

// If someone was suspended around a setback, the next reading's time needn't look early to them. So
// their wait may count from that reading.
fn Observer.excuse_missed_setback(edit self, now: Int) {
  if @missed_setback and @active_since is not none {
    @missed_setback = false
    @deadline = @slowest.map(slowest => now + slowest)
  }
}

fn Dive.observe(edit self) {
  for edit observer in @observers {
    (news, _) = @broker.take_news(observer.id)
    for line in news.lines() { observer.hear(line, @now) }
    if observer.deadline is some(deadline) { expect @now < deadline }
  }
}

fn Observer.hear(edit self, line: Str, now: Int) {
  match line.words().list() {
    ["ok"] => {}
    ["active", ..] => if @active_since is none {
      @active_since = now
      @deadline = @slowest.map(slowest => now + slowest)
    }
    ["suspended", ..] => {
      @active_since = none
      @deadline = none
    }
    ["reading", "depth", _, value] => {
      taken = value.to_int() else panic("no true time")
      since = @active_since else panic("a reading for someone who isn't active")
      expect taken > max(since, @last_taken)
      @last_taken = taken
      @deadline = @slowest.map(slowest => max(taken, @stricter_since) + slowest)
    }
    else => panic("an unexpected line")
  }
}

// So that the drawn changes start where readings are being held back from two scientists.
const opening: List<(Change, Milliseconds)> = [
  (:capacity(300), 1),
  (:subscribe(1, 20, 20), 1),
  (:subscribe(2, 16, 30), 1),
  (:subscribe(0, 4, 30), 25),
]

fn check_waits(changes: Changes) {
  var dive = Dive { broker: new_broker(catalog.parse("depth 1"), 0) }
  for _ in 0..3 { dive.observers.push(Observer { id: dive.broker.join() }) }
  for (change, ms) in opening + changes {
    dive.apply(change)
    for _ in 0..ms { dive.tick() }
  }
}

test "however the plan or the clock changes, nobody who's active waits past their slowest interval" (
  changes: Changes,
) {
  check_waits(changes)
}

test "a stricter request counts from when it's made, even if an older reading is then released" {
  check_waits([(:subscribe(0, 1, 1), 2), (:subscribe(2, 1, 4), 1), (:subscribe(2, 5, 5), 30)])
}

test "someone who's suspended while the clock is set back gets a reading soon after they resume" {
  check_waits([
    (:set_clock_back(4), 1),
    (:subscribe(0, 1, 1), 1),
    (:subscribe(1, 1, 4), 2),
    (:subscribe(0, 1, 4), 30),
  ])
}

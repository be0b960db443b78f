// A model of the whole broker, from README.md and NOTES.md, and the drawn runs that compare it with
// the real one. It only borrows the planner, which has a model of its own.
import server/scenarios { close, wait, write_bytes }
import ../catalog
import ../link { Percent }
import ../planner
import ./helpers { catalog_text, is_affordable, send_last, token, with_broker }

with scenarios

type Scientist = ann | bo | cy
type Name = depth | temp | sonar
type Tenths = Int where 1 <= it <= 50
type Capacity = Int where 900 <= it <= 2500
type ReadingCount = Int where 1 <= it <= 8

// When a run of readings starts, compared with the last reading of that measurement.
type Timing = on_time | early | late | after_losses | repeated | stray | clock_set_back

type Step =
  | subscribe(Scientist, Name, Tenths, Tenths, planner.Importance)
  | unsubscribe(Scientist, Name)
  | leave(Scientist)
  | capacity(Capacity)
  | readings(Name, Timing, ReadingCount)
  | lose_gateway
  | new_gateway(Capacity)
  | ask_about_link(Scientist)
  | await_settling

type Steps = List<Step> where it.size <= 24

// `status` is the line that a scientist was last sent.
data Wish { who: Scientist, name: Name, request: planner.Request, status: Text = "" }

const settle_time = 6s

type Ship {
  wobble: Percent,
  wishes: List<Wish> = [],
  capacity: Capacity? = none,
  working: Int = 0,
  settles_at: MonotonicTime? = none,
  stood: List<Int> = [],  // The capacities that have stood since the wait began.
  gateway_count: Int = 0,
  plan: Text = "",
  is_plan_due: Bool = false,
  last_taken: Map<Name, Int> = Map(),
  last_passed: Map<(Scientist, Name), Int> = Map(),
  last_offered: Map<(Scientist, Name), Int> = Map(),  // Whether it was passed on or held back.
  held: Map<(Scientist, Name), (Int, Text)> = Map(),

  // What each connection should be sent during this step, and what it has been.
  expected: Map<Text, Text> = Map(),
  received: Map<Text, Text> = Map(),
}

fn Ship.link(self) -> Text { "link {@gateway_count}" }

fn Ship.expect_line(edit self, connection: Str, line: Str) {
  @expected.get_or_insert(connection, "").add("{line}\n")
}

// The wait is short, so that no run of steps leaves the gateway silent for a minute.
fn Ship.send(edit self, connection: Str, text: Str) {
  reply = write_bytes(connection, text, 200ms).bytes().utf8_lossy()
  @received.get_or_insert(connection, "").add(reply)
}

fn Ship.planned(self, name: Name) -> Int? {
  @plan.words().filter_map(word => word.strip_prefix("{name}=")?.to_int()).first()
}

fn delivery(request: planner.Request, planned: Int) -> Int {
  var interval = planned
  while interval + planned <= request.desired { interval += planned }
  interval
}

fn Ship.replan(edit self) {
  sensors = catalog.parse(catalog_text) catch e { panic("{e}") }
  budget = max(@working - 1000, 0)
  plan = planner.build(sensors, budget, @wishes.map(wish => wish.request))
  entries = Name.all.filter_map(name => plan.interval(Int(name)).map(ms => " {name}={ms}"))
  line = "plan {@capacity else 0}{entries.join("")}"
  expect is_affordable(line)
  if (line != @plan or @is_plan_due) and @capacity is not none { @expect_line(@link(), line) }
  @is_plan_due = false
  earlier = Name.all.map(name => @planned(name))
  @plan = line

  for at, wish in copy @wishes {
    status = match @planned(wish.name) {
      some(ms) if ms <= wish.request.slowest => "active {wish.name} {delivery(wish.request, ms)}"
      else => "suspended {wish.name} {if @capacity is none { "no-link" } else { "no-room" }}"
    }

    if status != wish.status { @expect_line(wish.who.name, status) }
    @wishes[at].status = status
  }

  for wish in copy @wishes {
    key = (wish.who, wish.name)
    if wish.status.starts_with("suspended") { @held.swap_remove(key) }
    (taken, reading) = @held.get(key) else continue
    if earlier[Int(wish.name)] is some(was)
        and @planned(wish.name) is some(now)
        and now > was
        and taken + now > @last_passed[key] + wish.request.slowest {
      @expect_reading(wish, taken, reading)
    }
  }
}

fn Ship.expect_reading(edit self, wish: Wish, taken: Int, line: Str) {
  @held.swap_remove((wish.who, wish.name))
  @last_passed[(wish.who, wish.name)] = taken
  @expect_line(wish.who.name, line)
}

// Stating a capacity always gets a plan, even if it's the same one.
fn Ship.state_capacity(edit self, command: Str, capacity: Capacity) {
  earlier = @working
  @working = if @capacity is none { capacity } else { min(@working, capacity) }
  while @working * 100 < capacity * (100 - @wobble) { @working += 1 }
  @capacity = capacity
  @stood.push(capacity)
  if @working != earlier or @working == capacity or @settles_at is none {
    @restart_wait(Clock.monotonic())
  }

  @send(@link(), "{command} {capacity}\n")
  @is_plan_due = true
}

fn Ship.restart_wait(edit self, now: MonotonicTime) {
  stated = @capacity else panic("there's no link")
  @stood = [stated]
  @settles_at = if stated > @working { now + settle_time } else { none }
}

fn Ship.await_settling(edit self) {
  due = @settles_at else return
  wait(due - Clock.monotonic())
  @working = @stood.sorted()[0]
  @restart_wait(due)
}

fn Ship.ask_about_link(edit self, who: Scientist) {
  var seconds = 0
  if @settles_at is some(due) {
    // It asks halfway through a second, so that the network's delay can't affect the rounding.
    seconds = (due - Clock.monotonic() + 500ms).seconds()
    wait(due - Clock.monotonic() + 500ms - 1s * seconds)
  }

  @send(who.name, "link\n")
  @expect_line(who.name, match @capacity {
    some(stated) => "link {stated} {@working} {seconds}"
    none => "link down"
  })
}

fn Ship.send_readings(edit self, name: Name, timing: Timing, count: Int) {
  planned = @planned(name) else 1000  // One that isn't planned may still be on its way.
  first = (@last_taken.get(name) else 1_000_000) + match timing {
    :on_time => planned
    :early => planned * 2 / 3
    :late => planned * 4 / 3
    :after_losses => planned * 3
    :repeated => 0
    :stray => -planned
    :clock_set_back => -20_000
  }

  var lines = ""
  for i in 0..count {
    taken = first + i * planned
    line = "reading {name} {taken} v{i}"
    lines.add("{line}\n")
    @last_taken[name] = taken
    for wish in @wishes.filter(wish => wish.name == name and wish.status.starts_with("active")) {
      is_set_back = @last_offered.get((wish.who, name)) is some(before) and taken < before
      @last_offered[(wish.who, name)] = taken
      @held[(wish.who, name)] = (taken, line)
      if @last_passed.get((wish.who, name)) is some(last) and not is_set_back {
        is_early = 2 * (last + delivery(wish.request, planned) - taken) > planned
        if is_early and taken + planned <= last + wish.request.slowest { continue }
      }

      @expect_reading(wish, taken, line)
    }
  }

  @send(@link(), lines)
}

fn Ship.withdraw(edit self, who: Scientist, name: Name) {
  @wishes.retain(wish => (wish.who, wish.name) != (who, name))
  @last_passed.swap_remove((who, name))
  @last_offered.swap_remove((who, name))
  @held.swap_remove((who, name))
}

fn Ship.act(edit self, step: Step) {
  match step {
    :subscribe(who, name, a, b, importance) => {
      (desired, slowest) = (min(a, b) * 100, max(a, b) * 100)
      @send(who.name, "subscribe {name} {desired} {slowest} {importance}\n")
      @expect_line(who.name, "ok")
      request = planner.Request { measurement: Int(name), desired, slowest, importance }
      match @wishes.find_where(wish => (wish.who, wish.name) == (who, name)) {
        some(at) => @wishes[at] = Wish { who, name, request }
        none => @wishes.push(Wish { who, name, request })
      }
    }
    :unsubscribe(who, name) => {
      @send(who.name, "unsubscribe {name}\n")
      was_subscribed = @wishes.any(wish => (wish.who, wish.name) == (who, name))
      @expect_line(who.name, if was_subscribed { "ok" } else { "error not-subscribed" })
      @withdraw(who, name)
    }
    :leave(who) => {
      close(who.name)
      for name in Name.all { @withdraw(who, name) }
    }
    :capacity(capacity) if @capacity is not none => @state_capacity("capacity", capacity)
    :capacity(capacity) | :new_gateway(capacity) => {
      replaced = @capacity.map(_ => @link())
      @gateway_count += 1
      @state_capacity("gateway {token}", capacity)
      if replaced is some(link) { expect send_last(link, "capacity 0\n") == "error replaced\n" }
    }
    :readings(name, timing, count) => if @capacity is not none {
      @send_readings(name, timing, count)
    }
    :lose_gateway => if @capacity is not none {
      close(@link())
      @capacity = none
      @working = 0
      @settles_at = none
    }
    :ask_about_link(who) => @ask_about_link(who)
    :await_settling => @await_settling()
  }
}

fn is_notice(line: Str) -> Bool { line.starts_with("active") or line.starts_with("suspended") }

// One change's notices come in any order, after its reply and before any readings that it releases.
fn with_notices_sorted(text: Str) -> Text {
  var lines = text.lines()
  first = lines.find_where(is_notice) else lines.size
  count = lines.count(is_notice)
  lines[first..first + count].sort()
  lines.join("\n")
}

// So that the drawn steps start among subscriptions that overlap, on a link that's short of room.
const opening: List<Step> = [
  :new_gateway(1300),
  :subscribe(:ann, :depth, 5, 20, :normal),
  :subscribe(:bo, :depth, 30, 32, :low),
  :subscribe(:bo, :temp, 10, 40, :high),
  :subscribe(:cy, :temp, 2, 2, :normal),
  :readings(:depth, :on_time, 2),
]

// So that whatever state they reach is tried with readings.
const finale: List<Step> = Name.all.map(name => Step.readings(name, :on_time, 8))

fn Ship.check(edit self, step: Step) {
  @act(step)
  @replan()
  for who in Scientist.all { @send(who.name, "\n") }
  if @capacity is not none { @send(@link(), "") }

  for connection, text in @received {
    expect with_notices_sorted(text) == with_notices_sorted(@expected.get(connection) else "")
  }

  @expected.clear()
  @received.clear()
}

fn check_against_model(wobble: Percent, steps: [Step]) {
  options = "--wobble {wobble} --settle {settle_time.seconds()}"
  with_broker(options, _ => {
    var ship = Ship { wobble }
    for step in steps {
      // A settling is a step of its own, and mustn't come partway through another.
      if ship.settles_at is some(due) and due - Clock.monotonic() < 2s {
        ship.check(:await_settling)
      }

      ship.check(step)
    }
  })
}

test "on the wire, everyone is sent just the plans, notices and readings that the model expects" (
  steps: Steps,
) {
  check_against_model(0, opening + steps + finale)
}

test "they're also sent just what the model expects while the plan is being held steady" (
  wobble: Percent,
  steps: Steps,
) {
  // So that the drawn steps start during a wait, with two rises to come.
  rising: List<Step> = [:capacity(1500), :capacity(1600)]
  check_against_model(wobble, opening + rising + steps + finale)
}

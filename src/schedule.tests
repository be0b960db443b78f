import ./catalog
import ./planner { Importance }
import ./submersible { Timer }

const ann = ScientistId(1)
const bo = ScientistId(2)
const depth = 0
const temp = 1
const now = MonotonicTime.distant_past()

// The crew has 1000 bit/s, and a reading each second takes 100.
fn schedule_at(capacity: BitsPerSecond?) -> Schedule {
  var schedule =
    Schedule(catalog.parse("depth 100\ntemp 100"), 1000, Damping { wobble: 0, settle: 300s })
  if capacity is some(stated) { _ = schedule.set_capacity(stated, now) }
  schedule
}

fn request(id: MeasurementId, slowest: Interval, importance: Importance = :normal) -> Request {
  Request { measurement: id, desired: 1000, slowest, importance }
}

fn notice(scientist: ScientistId, measurement: MeasurementId, status: Status) -> Notice {
  Notice { scientist, measurement, status }
}

test "a scientist hears of each change to their status, and of nothing else" {
  var schedule = schedule_at(none)
  expect schedule.subscribe(ann, request(depth, 2000)) == [notice(ann, depth, :suspended(:no_link))]
  expect schedule.set_capacity(1100, now) == [notice(ann, depth, :active(1000))]
  expect schedule.set_capacity(5000, now) == []
  expect schedule.set_capacity(1050, now) == [notice(ann, depth, :active(2000))]
  expect schedule.set_capacity(1049, now) == [notice(ann, depth, :suspended(:no_room))]
  expect schedule.set_capacity(500, now) == []
}

test "a more important request displaces another until it's withdrawn" {
  var schedule = schedule_at(1100)
  _ = schedule.subscribe(ann, request(depth, 1000))
  expect schedule.subscribe(bo, request(temp, 1000, :high))
    == [notice(ann, depth, :suspended(:no_room)), notice(bo, temp, :active(1000))]
  expect schedule.unsubscribe(bo, temp) == [notice(ann, depth, :active(1000))]
}

test "subscribing again replaces the request, and keeps its place in line" {
  var schedule = schedule_at(1100)
  _ = schedule.subscribe(ann, request(depth, 1500))
  _ = schedule.subscribe(bo, request(temp, 1000))
  expect schedule.subscribe(ann, request(depth, 1000)) == [notice(ann, depth, :active(1000))]
  expect schedule.subscriptions.size == 2
}

test "a scientist only withdraws their own subscriptions" {
  var schedule = schedule_at(2000)
  for scientist in [ann, bo] {
    for id in [depth, temp] { _ = schedule.subscribe(scientist, request(id, 1000)) }
  }

  expect schedule.unsubscribe(ann, depth) == []
  expect schedule.subscriptions.size == 3
  expect schedule.unsubscribe_all(bo) == []
  expect schedule.plan.slots.map(slot => slot.interval else 0) == [0, 1000]
}

type Capacity = Int where 900 <= it <= 2000
type Capacities = List<Capacity> where it.size <= 20

test "the proofs' submersible sends as many bits as the tests' one" (capacities: Capacities) {
  var schedule = Schedule(catalog.parse("depth 2"), 1000, Damping { wobble: 0, settle: 1s })
  wish = Request { measurement: depth, desired: 1, slowest: 7, importance: :normal }
  _ = schedule.subscribe(ann, wish)
  var dive = List<Schedule>(), timer = Timer(), bits = 0
  for capacity in capacities {
    _ = schedule.set_capacity(capacity, now)
    dive.push(schedule)
    if timer.tick(schedule.plan.interval(depth)) { bits += 2 }
  }

  claim bits_due(dive, [2], 420) == bits  // Every interval up to 7 divides 420.
}

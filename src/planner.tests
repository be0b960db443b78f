import random
import ./catalog

const depth = 0
const temp = 1
const sonar = 2

fn request(
  id: MeasurementId,
  desired: Interval,
  slowest: Interval,
  importance: Importance = :normal,
) -> Request {
  Request { measurement: id, desired, slowest, importance }
}

// The planned intervals of depth, temp and sonar, with 0 for one that isn't sent.
fn intervals(budget: BitsPerSecond, requests: [Request]) -> List<Int> {
  plan = build(catalog.parse("depth 100\ntemp 100\nsonar 1000"), budget, requests)
  plan.slots.map(slot => slot.interval else 0)
}

test "with room to spare, a measurement goes at the fastest desired interval and no faster" {
  requests = [request(depth, 2000, 9000), request(depth, 500, 9000), request(temp, 1000, 1000)]
  expect intervals(1_000_000, requests) == [500, 1000, 0]
}

test "a measurement that ten people want is paid for once" {
  expect intervals(100, List.filled(10, request(depth, 1000, 1000))) == [1000, 0, 0]
}

test "the less important request is slowed first, even if it's older" {
  requests = [request(temp, 1000, 4000, :low), request(depth, 1000, 4000, :high)]
  expect intervals(200, requests) == [1000, 1000, 0]
  expect intervals(150, requests) == [1000, 2000, 0]
  expect intervals(125, requests) == [1000, 4000, 0]
}

test "everyone is slowed before anyone is suspended, and the less important goes first" {
  requests = [request(temp, 1000, 4000, :low), request(depth, 1000, 4000, :high)]
  expect intervals(75, requests) == [2000, 4000, 0]
  expect intervals(50, requests) == [4000, 4000, 0]
  expect intervals(40, requests) == [2500, 0, 0]
  expect intervals(24, requests) == [0, 0, 0]
}

test "among equals, the older request is admitted" {
  expect intervals(100, [request(temp, 1000, 1000), request(depth, 1000, 1000)]) == [0, 1000, 0]
}

test "a request that can't fit doesn't keep out a cheaper one" {
  requests = [request(sonar, 1000, 1000, :high), request(depth, 1000, 1000, :low)]
  expect intervals(999, requests) == [1000, 0, 0]
}

test "nothing is spent on a suspended request" {
  requests = [request(depth, 100, 100, :high), request(depth, 5000, 5000, :low)]
  expect intervals(999, requests) == [5000, 0, 0]
}

test "equally important requests are slowed by the same factor" {
  requests = [request(depth, 500, 60_000), request(temp, 1000, 60_000)]
  expect intervals(150, requests) == [1000, 2000, 0]
  expect intervals(30, requests) == [5000, 10_000, 0]
}

test "room that's too little for a smaller common factor goes to the oldest of equals" {
  requests = [request(depth, 1000, 9000), request(temp, 1000, 9000), request(sonar, 25, 9000)]
  expect intervals(10_050, requests) == [4000, 4000, 100]

  // Below a factor of 3.961, sonar would go every 99 ms, which doesn't fit.
  expect intervals(10_125, requests) == [1003, 3953, 100]
}

test "one that has reached its slowest interval leaves the rest of the slowing to the others" {
  expect intervals(100, [request(depth, 1000, 1250), request(temp, 1000, 9000)]) == [1250, 5000, 0]
}

test "a measurement's popularity doesn't slow the others" {
  requests = List.filled(10, request(depth, 1000, 9000)) + [request(temp, 1000, 9000)]
  expect intervals(100, requests) == [2000, 2000, 0]
}

test "the extremes of the ranges can be planned together" {
  requests = [request(depth, 1, 86_400_000), request(sonar, 86_400_000, 86_400_000)]

  // Sonar's 0.01157407 bit/s is rounded up to 0.011575, and depth gets the other 0.988425.
  expect intervals(1, requests) == [101_172, 0, 86_400_000]
  expect intervals(1_000_000_000, requests) == [1, 0, 86_400_000]
}

// A slow model of the rules in README.md. It adds up the whole plan for everything that it tries.
// An interval of 0 means that a measurement isn't sent.
type Model { budget: Int, bits: List<Int>, intervals: List<Int> }

// Small cases try each slowdown and each millisecond in turn, which would take too long for a day.
type Search = in_turn | by_halves

// The least number from `low` to `high` that works, given that `high` does.
fn Search.least(self, low: Int, high: Int, works: fn(Int) -> Bool) -> Int {
  var from = low, to = high
  while from < to {
    next = if self is :in_turn { from } else { (from + to) / 2 }
    if works(next) { to = next } else { from = next + 1 }
  }

  to
}

fn Model.fits(self) -> Bool {
  var millionths = 0
  for id, interval in @intervals {
    if interval > 0 {
      millionths += (@bits[id] * 1_000_000_000 + interval - 1) / interval
    }
  }

  millionths <= @budget * 1_000_000
}

fn Model.with_at_least(self, id: Int, interval: Int) -> Model {
  var next = self
  if @intervals[id] == 0 or interval < @intervals[id] { next.intervals[id] = interval }
  next
}

fn Model.with_slowdown(self, peers: [Request], thousandths: Int) -> Model {
  var next = self
  for wish in peers {
    next = next.with_at_least(wish.measurement, (wish.desired * thousandths + 999) / 1000)
  }

  next
}

fn model_intervals(bits: [Int], budget: Int, requests: [Request], search: Search) -> List<Int> {
  var model = Model { budget, bits, intervals: List.filled(bits.size, 0) }
  var admitted = List<Request>()
  for importance in [Importance.high, Importance.normal, Importance.low] {
    for wish in requests.filter(wish => wish.importance == importance) {
      next = model.with_at_least(wish.measurement, wish.slowest)
      if not next.fits() { continue }
      model = next
      admitted.push(wish)
    }
  }

  for importance in [Importance.high, Importance.normal, Importance.low] {
    peers = admitted.filter(wish => wish.importance == importance)
    slowdown = search.least(1000, 86_400_000_000, each => model.with_slowdown(peers, each).fits())
    model = model.with_slowdown(peers, slowdown)
    for wish in peers {
      id = wish.measurement
      fastest =
        search.least(wish.desired, model.intervals[id], ms => model.with_at_least(id, ms).fits())
      model = model.with_at_least(id, fastest)
    }
  }

  model.intervals
}

// Few measurements and short intervals, so that requests overlap and tie.
type SmallId = Int where 0 <= it <= 2
type SmallInterval = Int where 1 <= it <= 20
type SmallBudget = Int where 0 <= it <= 3000
type SmallRequests = List<(SmallId, SmallInterval, SmallInterval, Importance)> where it.size <= 12

test "the planner agrees with the model" (budget: SmallBudget, drawn: SmallRequests) {
  requests = drawn.map(((id, a, b, importance)) => request(id, min(a, b), max(a, b), importance))
  plan = build(catalog.parse("a 1\nb 2\nc 5"), budget, requests)
  expect plan.slots.map(slot => slot.interval else 0)
    == model_intervals([1, 2, 5], budget, requests, :in_turn)
}

// A number from 1 to `limit`, which is about as likely to have few digits as many.
fn any_size(edit rng: random.Rng, limit: Int) -> Int {
  1 + rng.below(min(2 << rng.below(limit.to_radix(2, 1).size), limit))
}

test "the planner agrees with the model on many measurements, of any size and interval" (
  seed: u64,
) {
  var rng = random.new(seed)
  bits = List.filled_by(1 + rng.below(40), _ => any_size(edit rng, 16_000))
  requests = List.filled_by(rng.below(80), _ => {
    (a, b) = (any_size(edit rng, 86_400_000), any_size(edit rng, 86_400_000))
    request(rng.below(bits.size), min(a, b), max(a, b), Importance.all[rng.below(3)])
  })

  sensors = catalog.parse(List.filled_by(bits.size, id => "m{id} {bits[id]}\n").join(""))
  budget = any_size(edit rng, 10_000_000)
  expect build(sensors, budget, requests).slots.map(slot => slot.interval else 0)
    == model_intervals(bits, budget, requests, :by_halves)
}

test "repeating other people's requests never changes the plan" (
  budget: SmallBudget,
  drawn: SmallRequests,
) {
  requests = drawn.map(((id, a, b, importance)) => request(id, min(a, b), max(a, b), importance))
  expect intervals(budget * 100, requests + requests) == intervals(budget * 100, requests)
}

// Merges requests into one plan. It first admits all that it can at their slowest intervals, and
// then spends what's left on speeding them up, the most important first.
import ./catalog { Catalog, MeasurementId }
import ./plan { BitsPerSecond, Interval, Plan }

pub type Importance = high | normal | low

pub data Request {
  measurement: MeasurementId,
  desired: Interval,
  slowest: Interval,
  importance: Importance,
} where desired <= slowest

// A request that isn't served is suspended.
pub fn Request.is_served_by(self, plan: Plan) -> Bool { plan.meets(@measurement, @slowest) }

// `requests` has the oldest first, which settles ties.
pub fn build(catalog: Catalog, budget: BitsPerSecond, requests: [Request]) -> Plan {
  var plan = admit(catalog, budget, requests)
  for importance in Importance.all {
    peers =
      requests.filter(request => request.importance == importance and request.is_served_by(plan))
    speed_up(edit plan, peers)
  }

  plan
}

// Returns a plan that serves each request that fits, in order of importance, as slowly as it may.
fn admit(catalog: Catalog, budget: BitsPerSecond, requests: [Request]) -> Plan {
  var plan = Plan(catalog, budget)
  for importance in Importance.all {
    for request in requests {
      if request.importance == importance { plan.try_to_meet(request.measurement, request.slowest) }
    }
  }

  plan
}

// Speeds up equally important requests. If they can't all have their desired intervals, they're
// slowed by the same factor, and what its rounding leaves over goes to the oldest.
fn speed_up(edit plan: Plan, peers: [Request]) {
  slowdown = least_slowdown(plan, peers)
  for request in peers {
    plan.speed_up(request.measurement, request.slowed_by(slowdown))
  }

  for request in peers { plan.speed_up(request.measurement, request.desired) }
}

// A factor on desired intervals, in thousandths. The largest turns a millisecond into a day.
type Slowdown = Int where no_slowdown <= it <= max_slowdown
const no_slowdown = 1000
const max_slowdown = 86_400_000 * no_slowdown

fn Request.slowed_by(self, slowdown: Slowdown) -> Interval {
  min((@desired * slowdown).ceil_div(no_slowdown), @slowest)
}

// Finds the least slowdown at which all of `peers` fit. The largest always does, since the plan
// already meets their slowest intervals.
fn least_slowdown(plan: Plan, peers: [Request]) -> Slowdown {
  leaders = most_eager(peers)
  var low: Slowdown = no_slowdown, high: Slowdown = max_slowdown
  while low < high {
    middle = (low + high) / 2
    added_cost =
      leaders.sum(request => plan.cost_to_meet(request.measurement, request.slowed_by(middle)))
    if added_cost <= plan.spare { high = middle } else { low = middle + 1 }
  }

  high
}

// For each measurement, the request with the shortest desired interval. It pays for the others.
fn most_eager(requests: [Request]) -> List<Request> {
  var leaders = Map<MeasurementId, Request>()
  for request in requests {
    edit leader = leaders.get_or_insert(request.measurement, request)
    if request.desired < leader.desired { leader = request }
  }

  leaders.values()
}

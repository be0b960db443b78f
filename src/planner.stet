// Merges requests into one plan. It first admits all that it can at their slowest intervals, and
// then spends what's left on speeding them up, the most important first.
import ./catalog { Catalog, MeasurementId }
import ./plan { BitsPerSecond, Interval, Plan }

pub type Importance = high | normal | low

pub data Request {
  measurement: MeasurementId,
  desired: Interval,
  slowest: Interval,
  importance: Importance,
} where desired <= slowest

// A request that isn't served is suspended.
pub fn Request.is_served_by(self, plan: Plan) -> Bool { plan.meets(@measurement, @slowest) }

// `requests` has the oldest first, which settles ties.
pub fn build(catalog: Catalog, budget: BitsPerSecond, requests: [Request]) -> Plan {
  var plan = admit(catalog, budget, requests)
  for importance in Importance.all {
    peers =
      requests.filter(request => request.importance == importance and request.is_served_by(plan))
    speed_up(edit plan, peers)
  }

  plan
}

// Returns a plan that serves each request that fits, in order of importance, as slowly as it may.
fn admit(catalog: Catalog, budget: BitsPerSecond, requests: [Request]) -> Plan {
  var plan = Plan(catalog, budget)
  for importance in Importance.all {
    for request in requests {
      if request.importance == importance { plan.try_to_meet(request.measurement, request.slowest) }
    }
  }

  plan
}

fn speed_up(edit plan: Plan, peers: [Request]) {
  for request in peers { plan.speed_up(request.measurement, request.desired) }
}

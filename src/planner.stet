// Merges requests into one plan. It first admits all that it can at their slowest intervals, and
// then spends what's left on speeding them up, the most important first.
part proofs/planner

import ./catalog { Catalog, MeasurementId }
import ./plan { BitsPerSecond, Interval, Plan, builds_on_what_it_meets, stays_unmet }

pub type Importance = high | normal | low

pub data Request {
  measurement: MeasurementId,
  desired: Interval,
  slowest: Interval,
  importance: Importance,
} where desired <= slowest

// A request that isn't served is suspended.
pub fn Request.is_served_by(self, plan: Plan) -> Bool { plan.meets(@measurement, @slowest) }

// `requests` has the oldest first, which settles ties.
pub fn build(catalog: Catalog, budget: BitsPerSecond, requests: [Request]) -> Plan {
  proved require every request in requests { request.measurement < catalog.measurements.size }
  claim result.budget == budget and is_priced_by(result, catalog)

  // Speeding up neither suspends a request nor serves one that wasn't admitted.
  claim every request in requests {
    request.is_served_by(result) == request.is_served_by(admit(catalog, budget, requests))
  }

  // A measurement is only sent for a request that's served, and no faster than it desires.
  claim is_wanted(result, requests)

  // A less important or a newer request never takes another's place.
  claim every at in 0..requests.size { is_admitted_in_turn(result, requests, at) }

  // A request is only slowed once the less important ones have given up all that they can.
  claim every request in requests { is_slowed_in_turn(result, requests, request) }

  var plan = admit(catalog, budget, requests)
  spec admitted = plan
  for level, importance in Importance.all {
    // Spending more only shrinks the room for others, so a request that didn't fit still doesn't.
    invariant plan.builds_on(admitted)

    // The less important levels are still at their slowest when this one takes its share.
    invariant is_sped_up_for(plan, requests, level - 1)
    invariant every done in requests {
      if rank(done.importance) < level and done.is_served_by(admitted) {
        got_what_fit(plan, requests, done)
      }
    }

    // If equally important requests can't all have their desired intervals, they're slowed by the
    // same factor. What that factor's rounding leaves over goes to the oldest.
    speed_up(edit plan, requests, importance, least_slowdown(plan, requests, importance))
    speed_up(edit plan, requests, importance, no_slowdown)
  }

  prove every at in 0..requests.size { is_admitted_in_turn(plan, requests, at) } by {
    admitted_in_turn(plan, admitted, requests, at)
  }

  prove every request in requests {
    request.is_served_by(plan) == request.is_served_by(admitted)
  } by {
    stays_unmet(plan, admitted, request.measurement, request.slowest)
  }

  prove every request in requests { is_slowed_in_turn(plan, requests, request) } by {
    if request.is_served_by(plan) { slowed_in_turn(plan, requests, request) }
  }

  plan
}

// Returns a plan that serves each request that fits, in order of importance, as slowly as it may.
fn admit(catalog: Catalog, budget: BitsPerSecond, requests: [Request]) -> Plan {
  proved require every request in requests { request.measurement < catalog.measurements.size }
  claim result.budget == budget and is_priced_by(result, catalog)

  // A request is only left out if there's no room for it with everything at its slowest.
  claim every request in requests { is_served_or_has_no_room(request, result) }
  claim is_at_slowest(result, requests)
  claim every at in 0..requests.size { had_its_turn(result, requests, at) }

  var plan = Plan(catalog, budget)
  for level, importance in Importance.all {
    invariant is_spent_ahead(plan, requests, level, 0)
    invariant every done in 0..requests.size {
      if is_ahead(requests, done, level, 0) { had_its_turn(plan, requests, done) }
    }

    for at, request in requests {
      invariant is_spent_ahead(plan, requests, level, at)
      invariant every done in 0..requests.size {
        if is_ahead(requests, done, level, at) { had_its_turn(plan, requests, done) }
      }

      if request.importance == importance { plan.try_to_meet(request.measurement, request.slowest) }
    }
  }

  plan
}

// Brings the served requests of one importance toward their desired intervals times `slowdown`.
fn speed_up(edit plan: Plan, requests: [Request], importance: Importance, slowdown: Slowdown) {
  proved require every request in requests { request.measurement < plan.slots.size }
  proved require is_wanted(plan, requests)
  proved require is_sped_up_for(plan, requests, rank(importance))
  claim plan.builds_on(old plan) and is_wanted(plan, requests)
  claim is_sped_up_for(plan, requests, rank(importance))
  claim every request in requests {
    if slowdown == no_slowdown
        and request.importance == importance
        and request.is_served_by(old plan) {
      got_what_fit(plan, requests, request)
    }
  }

  for at, request in requests {
    invariant plan.builds_on(old plan) and is_wanted(plan, requests)
    invariant is_sped_up_for(plan, requests, rank(importance))
    invariant every done in requests[..at] {
      if slowdown == no_slowdown and done.importance == importance and done.is_served_by(old plan) {
        got_what_fit(plan, requests, done)
      }
    }

    if request.importance == importance and request.is_served_by(plan) {
      plan.speed_up(request.measurement, request.slowed_by(slowdown))
    }
  }
}

// A factor on desired intervals, in thousandths. The largest turns a millisecond into a day.
type Slowdown = Int where no_slowdown <= it <= max_slowdown
const no_slowdown = 1000
const max_slowdown = 86_400_000 * no_slowdown

fn Request.slowed_by(self, slowdown: Slowdown) -> Interval {
  claim @desired <= result <= @slowest

  min((@desired * slowdown).ceil_div(no_slowdown), @slowest)
}

// Finds the least slowdown at which the served requests of one importance all fit. The largest
// always does, since the plan already meets their slowest intervals.
fn least_slowdown(plan: Plan, requests: [Request], importance: Importance) -> Slowdown {
  peers =
    requests.filter(request => request.importance == importance and request.is_served_by(plan))
  leaders = most_eager(peers)
  if fits(plan, leaders, no_slowdown) { return no_slowdown }

  var low: Slowdown = no_slowdown, high: Slowdown = max_slowdown
  while low < high {
    middle = (low + high) / 2
    if fits(plan, leaders, middle) { high = middle } else { low = middle + 1 }
  }

  high
}

fn fits(plan: Plan, leaders: [Request], slowdown: Slowdown) -> Bool {
  added_cost =
    leaders.sum(request => plan.cost_to_meet(request.measurement, request.slowed_by(slowdown)))
  added_cost <= plan.spare
}

// For each measurement, the request with the shortest desired interval. It pays for the others.
fn most_eager(requests: [Request]) -> List<Request> {
  var leaders = Map<MeasurementId, Request>()
  for request in requests {
    edit leader = leaders.get_or_insert(request.measurement, request)
    if request.desired < leader.desired { leader = request }
  }

  leaders.values()
}

// The plan has one slot for each measurement, at the catalog's size.
pub spec fn is_priced_by(plan: Plan, catalog: Catalog) -> Bool {
  plan.slots.size == catalog.measurements.size
    and every id, slot in plan.slots { slot.bits == catalog.measurements[id].bits }
}

spec fn is_served_or_has_no_room(request: Request, plan: Plan) -> Bool {
  request.is_served_by(plan) or plan.has_no_room(request.measurement, request.slowest)
}

spec fn is_at_slowest(plan: Plan, requests: [Request]) -> Bool {
  every id in 0..plan.slots.size {
    if plan.interval(id) is some(interval) {
      any request in requests { request.measurement == id and request.slowest == interval }
    }
  }
}

spec fn is_wanted(plan: Plan, requests: [Request]) -> Bool {
  every id in 0..plan.slots.size {
    if plan.interval(id) is some(interval) {
      any request in requests {
        request.measurement == id and request.desired <= interval <= request.slowest
      }
    }
  }
}

// A lower rank goes first. The claims don't rely on the order in which the cases are declared.
spec fn rank(importance: Importance) -> Int {
  match importance {
    :high => 0
    :normal => 1
    :low => 2
  }
}

// Whether `requests[other]` goes before one of this rank and position.
spec fn is_ahead(requests: [Request], other: Int, level: Int, at: Int) -> Bool {
  rank(requests[other].importance) < level
    or (rank(requests[other].importance) == level and other < at)
}

// If the request is suspended, no plan at all could serve it without suspending one that's more
// important, or as important and older.
spec fn is_admitted_in_turn(plan: Plan, requests: [Request], at: Int) -> Bool {
  request = requests[at]
  request.is_served_by(plan) or every rival: Plan {
    if rival.has_same_terms(plan) and request.is_served_by(rival) {
      any other in 0..requests.size {
        is_ahead(requests, other, rank(request.importance), at)
          and requests[other].is_served_by(plan)
          and not requests[other].is_served_by(rival)
      }
    }
  }
}

// If the request is served more slowly than it desires, no plan at all could send its measurement
// any faster without suspending a request, or slowing one that's at least as important.
spec fn is_slowed_in_turn(plan: Plan, requests: [Request], request: Request) -> Bool {
  planned = plan.interval(request.measurement) else return true
  not (request.desired < planned <= request.slowest) or every rival: Plan {
    if rival.has_same_terms(plan) and rival.meets(request.measurement, planned - 1) {
      any other in requests { is_wronged(other, plan, rival, rank(request.importance)) }
    }
  }
}

// Whether the rival suspends a request that the plan serves, or slows one of this rank or a higher
// importance. An interval that's still as fast as it desires isn't a slowing.
spec fn is_wronged(request: Request, plan: Plan, rival: Plan, level: Int) -> Bool {
  planned = plan.interval(request.measurement) else return false
  owed = if rank(request.importance) <= level {
    max(planned, request.desired)
  } else {
    request.slowest
  }

  planned <= request.slowest and not rival.meets(request.measurement, owed)
}

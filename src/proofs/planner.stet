// Why no other plan can do better for a request. Each one is turned down only for lack of room in
// an earlier plan, and a rival that respects those ahead of it has to build on that plan.
part of planner

// All that the plan sends is at the slowest interval of a request ahead of this rank and position.
spec fn is_spent_ahead(plan: Plan, requests: [Request], level: Int, at: Int) -> Bool {
  every id in 0..plan.slots.size {
    if plan.interval(id) is some(interval) {
      any other in 0..requests.size {
        is_ahead(requests, other, level, at)
          and requests[other].measurement == id
          and requests[other].slowest == interval
      }
    }
  }
}

// The request is served, or it didn't fit when only those ahead of it had been paid for.
spec fn had_its_turn(plan: Plan, requests: [Request], at: Int) -> Bool {
  request = requests[at]
  request.is_served_by(plan) or any earlier: Plan {
    plan.builds_on(earlier)
      and earlier.has_no_room(request.measurement, request.slowest)
      and is_spent_ahead(earlier, requests, rank(request.importance), at)
  }
}

proof fn admitted_in_turn(plan: Plan, admitted: Plan, requests: [Request], at: Int) {
  require every request in requests { request.measurement < plan.slots.size }
  require 0 <= at < requests.size, plan.builds_on(admitted), had_its_turn(admitted, requests, at)
  claim is_admitted_in_turn(plan, requests, at)

  request = requests[at]
  prove every earlier: Plan {
    if admitted.builds_on(earlier)
        and earlier.has_no_room(request.measurement, request.slowest)
        and is_spent_ahead(earlier, requests, rank(request.importance), at) {
      is_admitted_in_turn(plan, requests, at)
    }
  } by {
    prove every rival: Plan {
      if rival.has_same_terms(plan) and every other in 0..requests.size {
        if is_ahead(requests, other, rank(request.importance), at)
            and requests[other].is_served_by(plan) {
          requests[other].is_served_by(rival)
        }
      } {
        not request.is_served_by(rival)
      }
    } by {
      builds_on_what_it_meets(rival, earlier)
      stays_unmet(rival, earlier, request.measurement, request.slowest)
    }
  }
}

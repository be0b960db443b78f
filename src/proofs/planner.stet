// Why no other plan can do better for a request. Each one is turned down only for lack of room in
// an earlier plan, and a rival that respects those ahead of it has to build on that plan.
part of planner

// All that the plan sends is at the slowest interval of a request ahead of this rank and position.
spec fn is_spent_ahead(plan: Plan, requests: [Request], level: Int, at: Int) -> Bool {
  every id in 0..plan.slots.size {
    if plan.interval(id) is some(interval) {
      any other in 0..requests.size {
        is_ahead(requests, other, level, at)
          and requests[other].measurement == id
          and requests[other].slowest == interval
      }
    }
  }
}

// The request is served, or it didn't fit when only those ahead of it had been paid for.
spec fn had_its_turn(plan: Plan, requests: [Request], at: Int) -> Bool {
  request = requests[at]
  request.is_served_by(plan) or any earlier: Plan {
    plan.builds_on(earlier)
      and earlier.has_no_room(request.measurement, request.slowest)
      and is_spent_ahead(earlier, requests, rank(request.importance), at)
  }
}

proof fn admitted_in_turn(plan: Plan, admitted: Plan, requests: [Request], at: Int) {
  require every request in requests { request.measurement < plan.slots.size }
  require 0 <= at < requests.size, plan.builds_on(admitted), had_its_turn(admitted, requests, at)
  claim is_admitted_in_turn(plan, requests, at)

  request = requests[at]
  prove every earlier: Plan {
    if admitted.builds_on(earlier)
        and earlier.has_no_room(request.measurement, request.slowest)
        and is_spent_ahead(earlier, requests, rank(request.importance), at) {
      is_admitted_in_turn(plan, requests, at)
    }
  } by {
    prove every rival: Plan {
      if rival.has_same_terms(plan) and every other in 0..requests.size {
        if is_ahead(requests, other, rank(request.importance), at)
            and requests[other].is_served_by(plan) {
          requests[other].is_served_by(rival)
        }
      } {
        not request.is_served_by(rival)
      }
    } by {
      builds_on_what_it_meets(rival, earlier)
      stays_unmet(rival, earlier, request.measurement, request.slowest)
    }
  }
}

// Only requests of this rank or a higher importance have been sped up from their slowest intervals.
spec fn is_sped_up_for(plan: Plan, requests: [Request], level: Int) -> Bool {
  every id in 0..plan.slots.size {
    if plan.interval(id) is some(interval) {
      any request in requests {
        request.measurement == id
          and request.desired <= interval <= request.slowest
          and (interval == request.slowest or rank(request.importance) <= level)
      }
    }
  }
}

// The request has its desired interval, or took all the room before less important ones got any.
spec fn got_what_fit(plan: Plan, requests: [Request], request: Request) -> Bool {
  plan.meets(request.measurement, request.desired) or any earlier: Plan {
    plan.builds_on(earlier)
      and earlier.is_at_limit(request.measurement)
      and is_sped_up_for(earlier, requests, rank(request.importance))
  }
}

proof fn slowed_in_turn(plan: Plan, requests: [Request], request: Request) {
  require every each in requests { each.measurement < plan.slots.size }
  require request.measurement < plan.slots.size, got_what_fit(plan, requests, request)
  claim is_slowed_in_turn(plan, requests, request)

  level = rank(request.importance)
  prove every earlier: Plan {
    if plan.builds_on(earlier)
        and earlier.is_at_limit(request.measurement)
        and is_sped_up_for(earlier, requests, level) {
      is_slowed_in_turn(plan, requests, request)
    }
  } by {
    if earlier.interval(request.measurement) is some(limit) {
      prove every rival: Plan {
        if rival.has_same_terms(plan)
            and every other in requests { not is_wronged(other, plan, rival, level) } {
          not rival.meets(request.measurement, limit - 1)
        }
      } by {
        builds_on_what_it_meets(rival, earlier)
        stays_unmet(rival, earlier, request.measurement, limit - 1)
      }
    }
  }
}

// The link's capacity, everyone's subscriptions, and the plan that follows from them. Every change
// rebuilds the plan, and returns the notices that scientists have to be sent because of it.
import ./catalog { Catalog, MeasurementId }
import ./plan { BitsPerSecond, Interval, Plan }
import ./planner { Request, is_priced_by }
import ./thinning

pub type ScientistId = distinct Int
pub type Status = active(Interval) | suspended(Shortage)
pub type Shortage = no_link | no_room

// `told` is the status in the scientist's last notice, and is none until they've had one.
pub data Subscription { scientist: ScientistId, request: Request, told: Status? = none }
pub data Notice { scientist: ScientistId, measurement: MeasurementId, status: Status }

pub type Schedule {
  pub readonly catalog: Frozen<Catalog>,
  pub readonly crew_reserve: BitsPerSecond,
  pub readonly capacity: BitsPerSecond? = none,         // It's none while there's no gateway.
  pub readonly subscriptions: List<Subscription> = [],  // The oldest is first.
  pub readonly plan: Plan,
}
  // The plan's budget is all that the crew's share leaves of the stated capacity.
  claim @plan.budget == max((@capacity else 0) - @crew_reserve, 0)
  claim is_priced_by(@plan, @catalog.value)
  claim every each in @subscriptions {
    each.request.measurement < @plan.slots.size and was_told_truth(each, @plan)
  }

pub fn Schedule.new(catalog: Catalog, crew_reserve: BitsPerSecond) -> Schedule {
  Schedule { catalog: Frozen.of(catalog), crew_reserve, plan: Plan(catalog, 0) }
}

pub fn Schedule.set_capacity(edit self, capacity: BitsPerSecond?) -> List<Notice> {
  claim @capacity == capacity

  @rebuild(capacity, @subscriptions)
}

// A scientist's second request for a measurement replaces their first, and keeps its place in line.
pub fn Schedule.subscribe(edit self, scientist: ScientistId, request: Request) -> List<Notice> {
  require request.measurement < @catalog.measurements.size

  var subscriptions = @subscriptions
  subscription = Subscription { scientist, request }
  match @find(scientist, request.measurement) {
    some(at) => subscriptions[at] = subscription
    none => subscriptions.push(subscription)
  }

  @rebuild(@capacity, subscriptions)
}

pub fn Schedule.unsubscribe(edit self, scientist: ScientistId, id: MeasurementId) -> List<Notice> {
  others =
    @subscriptions.filter(each => each.scientist != scientist or each.request.measurement != id)
  @rebuild(@capacity, others)
}

pub fn Schedule.unsubscribe_all(edit self, scientist: ScientistId) -> List<Notice> {
  @rebuild(@capacity, @subscriptions.filter(each => each.scientist != scientist))
}

pub fn Schedule.find(self, scientist: ScientistId, id: MeasurementId) -> Size? {
  @subscriptions.find_where(each => each.scientist == scientist and each.request.measurement == id)
}

fn Schedule.rebuild(
  edit self,
  capacity: BitsPerSecond?,
  take subscriptions: List<Subscription>,
) -> List<Notice> {
  proved require every each in subscriptions { each.request.measurement < @plan.slots.size }
  claim @capacity == capacity and @crew_reserve == old @crew_reserve

  budget = max((capacity else 0) - @crew_reserve, 0)
  plan = planner.build(@catalog.value, budget, subscriptions.map(each => each.request))
  notices = update_statuses(edit subscriptions, plan, capacity is not none)
  @capacity = capacity
  @subscriptions = subscriptions
  @plan = plan
  notices
}

fn update_statuses(
  edit subscriptions: List<Subscription>,
  plan: Plan,
  has_link: Bool,
) -> List<Notice> {
  claim subscriptions.size == (old subscriptions).size
  claim every at, each in subscriptions {
    was_told_truth(each, plan) and is_announced((old subscriptions)[at], each, result)
  }

  var notices = List<Notice>()
  for at in 0..subscriptions.size {
    Subscription { scientist, request, told } = subscriptions[at]
    status = status_of(request, plan, has_link)
    if told != status {
      notices.push(Notice { scientist, measurement: request.measurement, status })
      subscriptions[at].told = status
    }
  }

  notices
}

fn status_of(request: Request, plan: Plan, has_link: Bool) -> Status {
  if plan.interval(request.measurement) is some(planned) and request.is_served_by(plan) {
    return :active(thinning.delivery_interval(request, planned))
  }

  :suspended(if has_link { :no_room } else { :no_link })
}

// A scientist was told that they're suspended exactly when the plan is too slow for them. Otherwise
// they were told an interval that the plan can deliver and that they accept.
spec fn was_told_truth(subscription: Subscription, plan: Plan) -> Bool {
  slowest = subscription.request.slowest
  planned = plan.slots[subscription.request.measurement].interval
  match subscription.told {
    some(:active(interval)) => planned is some(ms) and ms <= interval <= slowest
    some(:suspended(_)) => if planned is some(ms) { ms > slowest }
    none => false
  }
}

// Only the status has changed, and if it has, there's a notice of it.
spec fn is_announced(before: Subscription, after: Subscription, notices: [Notice]) -> Bool {
  after.scientist == before.scientist
    and after.request == before.request
    and (after.told == before.told or any notice in notices {
      notice.scientist == after.scientist
        and notice.measurement == after.request.measurement
        and after.told == notice.status
    })
}

// However long the plan runs, the link has room for all of it and for the crew's whole share. If
// the link can't even carry that share, the plan sends nothing.
pub proof fn crew_is_never_crowded_out(schedule: Schedule, ms: Int) {
  require ms >= 0
  claim plan.bits_sent(schedule.plan.slots, ms) * 1000
    <= max((schedule.capacity else 0) - schedule.crew_reserve, 0) * ms

  plan.never_overloads(schedule.plan, ms)
}

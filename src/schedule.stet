// The link's capacity, everyone's subscriptions, and the plan that follows from them. Every change
// rebuilds the plan, and returns the notices that scientists have to be sent because of it.
part proofs/submersible

import ./catalog { Catalog, MeasurementId }
import ./link { Damping, Link }
import ./plan { BitsPerSecond, Interval, Plan }
import ./planner { Request, is_priced_by }
import ./thinning

pub type ScientistId = distinct Int
pub type Status = active(Interval) | suspended(Shortage)
pub type Shortage = no_link | no_room

// `told` is the status in the scientist's last notice, and is none until they've had one.
pub data Subscription { scientist: ScientistId, request: Request, told: Status? = none }
pub data Notice { scientist: ScientistId, measurement: MeasurementId, status: Status }

pub type Schedule {
  pub readonly catalog: Frozen<Catalog>,
  pub readonly crew_reserve: BitsPerSecond,
  pub readonly damping: Damping,
  pub readonly link: Link? = none,                      // It's none while there's no gateway.
  pub readonly subscriptions: List<Subscription> = [],  // The oldest is first.
  pub readonly plan: Plan,
}
  // The plan's budget is all that the crew's share leaves of the working capacity.
  claim @plan.budget == max((@link?.working else 0) - @crew_reserve, 0)
  claim if @link is some(up) { up.damping == @damping }
  claim is_priced_by(@plan, @catalog.value)
  claim every each in @subscriptions {
    each.request.measurement < @plan.slots.size and was_told_truth(each, @plan, @link is not none)
  }

  // The plan is never out of date: it's the planner's answer for just these subscriptions.
  claim @plan
    == planner.build(@catalog.value, @plan.budget, @subscriptions.map(each => each.request))
  claim has_no_repeats(@subscriptions)

pub fn Schedule.new(catalog: Catalog, crew_reserve: BitsPerSecond, damping: Damping) -> Schedule {
  claim result.crew_reserve == crew_reserve and result.subscriptions.is_empty()
  claim result.damping == damping and result.link is none

  plan = planner.build(catalog, 0, [])
  Schedule { catalog: Frozen.of(catalog), crew_reserve, damping, plan }
}

pub fn Schedule.set_capacity(
  edit self,
  capacity: BitsPerSecond,
  now: MonotonicTime,
) -> List<Notice> {
  claim @link?.stated == capacity
  claim @link == match old @link {
    some(up) => up.restated(capacity, now)
    none => Link(@damping, capacity, now)
  }

  claim @has_settings_of(old self) and is_update(old @subscriptions, @subscriptions, result)

  @rebuild(@link?.restated(capacity, now) else Link(@damping, capacity, now), @subscriptions)
}

pub fn Schedule.settle(edit self, now: MonotonicTime) -> List<Notice> {
  claim @link == (old @link)?.settled(now)
  claim @has_settings_of(old self) and is_update(old @subscriptions, @subscriptions, result)

  @rebuild(@link?.settled(now), @subscriptions)
}

pub fn Schedule.lose_link(edit self) -> List<Notice> {
  claim @link is none
  claim @has_settings_of(old self) and is_update(old @subscriptions, @subscriptions, result)

  @rebuild(none, @subscriptions)
}

// A scientist's second request for a measurement replaces their first, and keeps its place in line.
pub fn Schedule.subscribe(edit self, scientist: ScientistId, request: Request) -> List<Notice> {
  require request.measurement < @catalog.measurements.size
  claim @link == old @link and @has_settings_of(old self)
  claim is_update(with_request(old @subscriptions, scientist, request), @subscriptions, result)

  var subscriptions = @subscriptions
  subscription = Subscription { scientist, request }
  match @find(scientist, request.measurement) {
    some(at) => subscriptions[at] = subscription
    none => subscriptions.push(subscription)
  }

  @rebuild(@link, subscriptions)
}

pub fn Schedule.unsubscribe(edit self, scientist: ScientistId, id: MeasurementId) -> List<Notice> {
  claim @link == old @link and @has_settings_of(old self)
  claim is_update(
    (old @subscriptions).filter(
      each => not (each.scientist == scientist and each.request.measurement == id)
    ),
    @subscriptions,
    result,
  )

  others =
    @subscriptions.filter(each => each.scientist != scientist or each.request.measurement != id)
  @rebuild(@link, others)
}

pub fn Schedule.unsubscribe_all(edit self, scientist: ScientistId) -> List<Notice> {
  claim @link == old @link and @has_settings_of(old self)
  claim is_update(
    (old @subscriptions).filter(each => each.scientist != scientist),
    @subscriptions,
    result,
  )

  @rebuild(@link, @subscriptions.filter(each => each.scientist != scientist))
}

pub fn Schedule.find(self, scientist: ScientistId, id: MeasurementId) -> Size? {
  @subscriptions.find_where(each => each.scientist == scientist and each.request.measurement == id)
}

fn Schedule.rebuild(
  edit self,
  link: Link?,
  take subscriptions: List<Subscription>,
) -> List<Notice> {
  proved require every each in subscriptions { each.request.measurement < @plan.slots.size }
  proved require has_no_repeats(subscriptions)
  proved require if link is some(up) { up.damping == @damping }
  claim @link == link and @has_settings_of(old self)
  claim is_update(old subscriptions, @subscriptions, result)

  budget = max((link?.working else 0) - @crew_reserve, 0)
  plan = planner.build(@catalog.value, budget, subscriptions.map(each => each.request))
  notices = update_statuses(edit subscriptions, plan, link is not none)
  @link = link
  @subscriptions = subscriptions
  @plan = plan
  notices
}

fn update_statuses(
  edit subscriptions: List<Subscription>,
  plan: Plan,
  has_link: Bool,
) -> List<Notice> {
  claim is_update(old subscriptions, subscriptions, result)
  claim every each in subscriptions { was_told_truth(each, plan, has_link) }

  var notices = List<Notice>()
  for at in 0..subscriptions.size {
    Subscription { scientist, request, told } = subscriptions[at]
    status = status_of(request, plan, has_link)
    if told != status {
      notices.push(Notice { scientist, measurement: request.measurement, status })
      subscriptions[at].told = status
    }
  }

  notices
}

fn status_of(request: Request, plan: Plan, has_link: Bool) -> Status {
  if plan.interval(request.measurement) is some(planned) and request.is_served_by(plan) {
    return :active(thinning.delivery_interval(request, planned))
  }

  :suspended(if has_link { :no_room } else { :no_link })
}

// A scientist was told that they're suspended exactly when the plan is too slow for them, and the
// true reason. Otherwise they were told the interval that thinning aims for, which the plan can
// deliver and which they accept.
spec fn was_told_truth(subscription: Subscription, plan: Plan, has_link: Bool) -> Bool {
  Subscription { request, told, .. } = subscription
  planned = plan.slots[request.measurement].interval
  match told {
    some(:active(interval)) => planned is some(ms)
      and ms <= interval <= request.slowest
      and interval == thinning.delivery_interval(request, ms)
    some(:suspended(shortage)) => (shortage is :no_room) == has_link
      and if planned is some(ms) { ms > request.slowest }
    none => false
  }
}

// Nobody has two subscriptions to one measurement, so a notice can only mean one of them.
spec fn has_no_repeats(subscriptions: [Subscription]) -> Bool {
  every later in 0..subscriptions.size {
    every earlier in 0..later {
      subscriptions[earlier].scientist != subscriptions[later].scientist
        or subscriptions[earlier].request.measurement != subscriptions[later].request.measurement
    }
  }
}

spec fn Schedule.has_settings_of(self, earlier: Schedule) -> Bool {
  @crew_reserve == earlier.crew_reserve
    and @damping == earlier.damping
    and identical(@catalog.value, earlier.catalog.value)
}

// The request takes the place of that scientist's last one for its measurement, or else goes last.
// They haven't been told its status yet.
spec fn with_request(
  before: [Subscription],
  scientist: ScientistId,
  request: Request,
) -> [Subscription] {
  added = Subscription { scientist, request, told: none }
  match before.find_where(
    each => each.scientist == scientist and each.request.measurement == request.measurement
  ) {
    some(at) => before.with_item_at(at, added)
    none => before + [added]
  }
}

// The same subscriptions are there, in the same order. Each status that changed has a notice, and
// there are no other notices.
spec fn is_update(before: [Subscription], after: [Subscription], notices: [Notice]) -> Bool {
  after.size == before.size
    and every at in 0..after.size { is_announced(before[at], after[at], notices) }
    and every notice in notices {
      any at in 0..after.size {
        after[at].told != before[at].told and reports(notice, after[at])
      }
    }
}

spec fn reports(notice: Notice, subscription: Subscription) -> Bool {
  notice.scientist == subscription.scientist
    and notice.measurement == subscription.request.measurement
    and subscription.told == notice.status
}

// Only the status has changed, and if it has, there's a notice of it.
spec fn is_announced(before: Subscription, after: Subscription, notices: [Notice]) -> Bool {
  after.scientist == before.scientist
    and after.request == before.request
    and (after.told == before.told or any notice in notices { reports(notice, after) })
}

// However long the plan runs, the link has room for all of it and for the crew's whole share. If
// the link can't even carry that share, the plan sends nothing.
pub proof fn crew_is_never_crowded_out(schedule: Schedule, ms: Int) {
  require ms >= 0
  claim plan.bits_sent(schedule.plan.slots, ms) * 1000
    <= max((schedule.link?.stated else 0) - schedule.crew_reserve, 0) * ms

  plan.never_overloads(schedule.plan, ms)
}

// The schedule, and what each connection has yet to be sent. Connections change these through the
// Shared port. Only a connection's own task writes to its socket, so a slow one delays nobody else.
import shared_state { SharedState, Table, Tx, Visitor }
import tasks
import ./catalog { Catalog, MeasurementId }
import ./link { Damping }
import ./outbox { Outbox }
import ./plan { BitsPerSecond, Plan }
import ./planner { Request }
import ./protocol { Reading, Refusal }
import ./schedule { Notice, Schedule, ScientistId, Subscription }
import ./thinning { Feed, Thinner }

const max_scientists = 200
const max_subscriptions_each = 100

pub const gateway_news = tasks.Notify.new()
pub const settling_news = tasks.Notify.new()
const scientist_news = tasks.Notify.new()

pub fn news_for(id: ScientistId) -> tasks.Notify { scientist_news.derive(Int(id)) }

pub shared port Shared = SharedState<Broker>

pub type GatewayId = distinct Int

// The gateway has no queue of plans. It's only ever sent the current one.
data Gateway { id: GatewayId, is_plan_due: Bool = true }

data Scientist { outbox: Outbox = Outbox(), thinner: Thinner = Thinner() }

fn Scientist.visit_tables(edit self, edit visitor: Visitor) { @outbox.visit_tables(edit visitor) }

pub type Broker {
  pub readonly schedule: Frozen<Schedule>,  // Frozen, so that other changes don't copy it.
  gateway: Gateway? = none,
  scientists: Table<ScientistId, Scientist> = Table(),
  last_id: Int = 0,
}
  // The submersible is never left on an old plan: whatever changes it makes the new one due.
  claim every method {
    if @schedule.plan.slots != (old @schedule).plan.slots and @gateway is some(gateway) {
      gateway.is_plan_due
    }
  }

fn Broker.visit_tables(edit self, edit visitor: Visitor) {
  @scientists.visit_with_rows(edit visitor, Scientist.visit_tables)
}

pub fn new(catalog: Catalog, crew_reserve: BitsPerSecond, damping: Damping) -> SharedState<Broker> {
  schedule = Frozen.of(Schedule(catalog, crew_reserve, damping))
  shared_state.new(Broker { schedule }, Broker.visit_tables)
}

pub fn Broker.join(edit self) -> ScientistId {
  if @scientists.size() >= max_scientists { fail Refusal.full }
  @last_id += 1
  id = ScientistId(@last_id)
  @scientists.put(id, Scientist {})
  id
}

pub fn Broker.leave(edit self, edit tx: Tx, id: ScientistId) {
  // Nothing on the link is still paid for on their account.
  claim every each in @schedule.subscriptions { each.scientist != id }

  if @subscription_count(id) > 0 {
    @reschedule(edit tx, schedule => schedule.unsubscribe_all(id))
  }

  @scientists.remove(id)
}

pub fn Broker.list(edit self, edit tx: Tx, id: ScientistId) {
  @tell(edit tx, id, Frozen.of(protocol.catalog_line(@schedule.catalog.value)))
}

pub fn Broker.describe_link(edit self, edit tx: Tx, id: ScientistId, now: MonotonicTime) {
  @settle(edit tx, now)  // The timer may be late, and the reply mustn't give a wait that's over.
  @tell(edit tx, id, Frozen.of(protocol.link_line(@schedule.link, now)))
}

pub fn Broker.subscribe(edit self, edit tx: Tx, id: ScientistId, request: Request) {
  is_new = @schedule.find(id, request.measurement) is none
  if is_new and @subscription_count(id) >= max_subscriptions_each {
    fail Refusal.too_many_subscriptions
  }

  @tell(edit tx, id, Frozen.of("ok\n"))
  @reschedule(edit tx, schedule => schedule.subscribe(id, request))
}

pub fn Broker.unsubscribe(edit self, edit tx: Tx, id: ScientistId, measurement: MeasurementId) {
  if @schedule.find(id, measurement) is none { fail Refusal.not_subscribed }
  @tell(edit tx, id, Frozen.of("ok\n"))
  @reschedule(edit tx, schedule => schedule.unsubscribe(id, measurement))
  @scientists.at_to_edit(id).thinner.forget(measurement)
}

// Returns what the scientist has yet to be sent, and whether they've fallen too far behind.
pub fn Broker.take_news(edit self, id: ScientistId) -> (Text, Bool) {
  edit outbox = @scientists.at_to_edit(id).outbox
  (outbox.take_text(@schedule.catalog.value), outbox.has_overflowed)
}

pub fn Broker.has_news_for(self, id: ScientistId) -> Bool { @scientists.at(id).outbox.has_news() }

fn Broker.subscription_count(self, id: ScientistId) -> Int {
  @schedule.subscriptions.count(each => each.scientist == id)
}

fn Broker.tell(edit self, edit tx: Tx, id: ScientistId, line: Frozen<Text>) {
  @scientists.at_to_edit(id).outbox.add_line(line, @schedule.catalog.value)
  tx.wake_all(news_for(id))
}

// A new gateway replaces the old one, whose connection may be dead without our knowing.
pub fn Broker.connect_gateway(edit self, edit tx: Tx, capacity: BitsPerSecond) -> GatewayId {
  // No earlier gateway had this id, since ids only grow.
  claim succeeds and Int(result) == @last_id and @last_id > old @last_id
  claim succeeds and @gateway?.id == result and @schedule.link?.stated == capacity

  @last_id += 1
  id = GatewayId(@last_id)
  @gateway = Gateway { id }
  @set_capacity(edit tx, id, capacity)
  id
}

pub fn Broker.disconnect_gateway(edit self, edit tx: Tx, id: GatewayId) {
  claim if (old self).is_gateway(id) {
    @gateway is none and @schedule.link is none
  } else {
    identical(self, old self)
  }

  if not @is_gateway(id) { return }
  @gateway = none
  tx.log_after_commit("the gateway is gone, so every subscription is suspended")
  @reschedule(edit tx, schedule => schedule.lose_link())
}

// Each statement of the capacity is answered with a plan, even if that hasn't changed.
pub fn Broker.set_capacity(edit self, edit tx: Tx, id: GatewayId, capacity: BitsPerSecond) {
  claim if (old self).is_gateway(id) {
    succeeds
      and @schedule.link?.stated == capacity
      and @gateway == Gateway { id, is_plan_due: true }
  } else {
    fails and identical(self, old self)
  }

  if not @is_gateway(id) { fail Refusal.replaced }
  @reschedule(edit tx, schedule => schedule.set_capacity(capacity, Clock.monotonic()))
  @mark_plan_due(edit tx)
  tx.wake_all(settling_news)
}

// Raises the working capacity if that's due.
pub fn Broker.settle(edit self, edit tx: Tx, now: MonotonicTime) {
  claim @schedule.link == (old @schedule).link?.settled(now)

  if @schedule.link is some(link) and link.is_due(now) {
    @reschedule(edit tx, schedule => schedule.settle(now))
  }
}

// A reading that isn't in the plan is dropped. It may have been on its way when the plan changed.
pub fn Broker.fan_out(edit self, edit tx: Tx, id: GatewayId, reading: Reading) {
  claim if not (old self).is_gateway(id) { fails and identical(self, old self) }

  // The reading goes to each scientist for whom it's due, and to nobody else.
  claim before Broker.tell(_, _, scientist, line) {
    line.value == protocol.reading_line(reading, (old @schedule).catalog.value)
      and any each in (old @schedule).subscriptions {
        each.scientist == scientist and (old self).is_owed(each, reading)
      }
  }

  claim every each in (old @schedule).subscriptions {
    if succeeds and (old self).is_owed(each, reading) { Broker.tell(id: each.scientist) called }
  }

  if not @is_gateway(id) { fail Refusal.replaced }
  schedule = copy @schedule
  planned = schedule.plan.interval(reading.measurement) else return
  line = Frozen.of(protocol.reading_line(reading, schedule.catalog.value))
  for at, each in schedule.subscriptions {
    // Nobody has two subscriptions to it, so nobody's last reading changes before their turn.
    invariant every later in schedule.subscriptions[at..] {
      if later.request.measurement == reading.measurement {
        @feed(later.scientist, reading.measurement)
          == (old self).feed(later.scientist, reading.measurement)
      }
    }

    invariant every done in schedule.subscriptions[..at] {
      if (old self).is_owed(done, reading) { Broker.tell(id: done.scientist) called }
    }

    Subscription { scientist, request, told } = each
    if request.measurement != reading.measurement or told is not some(:active(_)) { continue }
    prove every later in schedule.subscriptions[at + 1..] {
      if later.request.measurement == reading.measurement { later.scientist != scientist }
    }

    if @scientists.at_to_edit(scientist).thinner.offer(request, planned, reading.taken, line) {
      @tell(edit tx, scientist, line)
    }
  }
}

// The plan serves this subscription to the reading's measurement, and thinning lets it through.
spec fn Broker.is_owed(self, subscription: Subscription, reading: Reading) -> Bool {
  Subscription { scientist, request, .. } = subscription
  planned = @schedule.plan.slots[request.measurement].interval else return false
  request.measurement == reading.measurement
    and planned <= request.slowest
    and thinning.is_due(request, planned, @feed(scientist, reading.measurement), reading.taken)
}

// Asks thinning about each subscription that the plan still serves, but more slowly than before.
fn Broker.release_held_readings(edit self, edit tx: Tx, earlier: Plan) {
  claim identical(self, Broker { ..old self, scientists: @scientists })

  // It's only ever the one that was held for that scientist, and the plan still serves them.
  claim before Broker.tell(_, _, id, line) {
    any each in (old @schedule).subscriptions {
      each.scientist == id
        and (old self).held_reading(id, each.request.measurement) == line
        and each.request.is_served_by((old @schedule).plan)
    }
  }

  schedule = copy @schedule
  for each in schedule.subscriptions {
    invariant every other in schedule.subscriptions {
      if @held_reading(other.scientist, other.request.measurement) is some(held) {
        (old self).held_reading(other.scientist, other.request.measurement) == held
      }
    }

    Subscription { scientist, request, .. } = each
    planned = schedule.plan.interval(request.measurement) else continue
    promised = earlier.interval(request.measurement) else continue
    if not (promised < planned <= request.slowest) { continue }

    // Editing a scientist's row copies it, so that waits until there's something to release.
    if @scientists.at(scientist).thinner.must_release(request, planned) {
      line = @scientists.at_to_edit(scientist).thinner.release(request.measurement)
      @tell(edit tx, scientist, line)
    }
  }
}

spec fn Broker.held_reading(self, id: ScientistId, measurement: MeasurementId) -> Frozen<Text>? {
  @feed(id, measurement)?.held
}

spec fn Broker.feed(self, id: ScientistId, measurement: MeasurementId) -> Feed? {
  @scientists.get(id)?.thinner.feeds.get(measurement)
}

// Returns the plan's line if the gateway hasn't had it yet.
pub fn Broker.take_plan(edit self, id: GatewayId) -> Text? {
  claim if old @gateway == Gateway { id, is_plan_due: true } {
    succeeds and result == protocol.plan_line(@schedule.value)
  } else {
    identical(self, old self)
  }

  if not @is_gateway(id) { fail Refusal.replaced }
  if not @has_gateway_news(id) { return none }
  @gateway = Gateway { id, is_plan_due: false }
  protocol.plan_line(@schedule.value)
}

// Whether a plan is due, or this gateway has been replaced.
pub fn Broker.has_gateway_news(self, id: GatewayId) -> Bool {
  @gateway != Gateway { id, is_plan_due: false }
}

fn Broker.is_gateway(self, id: GatewayId) -> Bool { @gateway?.id == id }

fn Broker.mark_plan_due(edit self, edit tx: Tx) {
  if edit @gateway is some(gateway) { gateway.is_plan_due = true }
  tx.wake_all(gateway_news)
}

// Every change to the schedule goes through here, so that everyone who's affected hears of it.
fn Broker.reschedule(edit self, edit tx: Tx, change: fn(edit Schedule) -> List<Notice>) {
  var next = copy @schedule.value
  for notice in change(edit next) {
    @scientists.at_to_edit(notice.scientist).notify(notice, next.catalog.value)
    tx.wake_all(news_for(notice.scientist))
  }

  if next.plan.slots != @schedule.plan.slots { @mark_plan_due(edit tx) }
  earlier = replace(edit @schedule, Frozen.of(next))
  @release_held_readings(edit tx, earlier.plan)
}

fn Scientist.notify(edit self, notice: Notice, catalog: Catalog) {
  @outbox.add_status(notice.measurement, notice.status, catalog)
  if notice.status is :suspended(_) { @thinner.suspend(notice.measurement) }
}

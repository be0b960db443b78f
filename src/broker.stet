// The state that all connections share: the schedule, and what each connection has yet to be sent.
// Only a connection's own task writes to its socket, so a slow one delays nobody else.
import shared_state { SharedState, Tx }
import tasks
import ./catalog { Catalog }
import ./plan { BitsPerSecond }
import ./protocol { Refusal }
import ./schedule { Notice, Schedule }

pub const gateway_news = tasks.Notify.new()

pub shared port Shared = SharedState<Broker>

pub type GatewayId = distinct Int

// The gateway has no queue of plans. It's only ever sent the current one.
data Gateway { id: GatewayId, is_plan_due: Bool = true }

pub type Broker {
  pub readonly schedule: Frozen<Schedule>,  // Frozen, so that other changes don't copy it.
  gateway: Gateway? = none,
  last_id: Int = 0,
}

pub fn new(catalog: Catalog, crew_reserve: BitsPerSecond) -> SharedState<Broker> {
  shared_state.new(Broker { schedule: Frozen.of(Schedule(catalog, crew_reserve)) })
}

// A new gateway replaces the old one, whose connection may be dead without our knowing.
pub fn Broker.connect_gateway(edit self, edit tx: Tx, capacity: BitsPerSecond) -> GatewayId {
  @last_id += 1
  id = GatewayId(@last_id)
  @gateway = Gateway { id }
  @set_capacity(edit tx, id, capacity)
  id
}

pub fn Broker.disconnect_gateway(edit self, edit tx: Tx, id: GatewayId) {
  if not @is_gateway(id) { return }
  @gateway = none
  @reschedule(edit tx, schedule => schedule.set_capacity(none))
}

// Each statement of the capacity is answered with a plan, even if that hasn't changed.
pub fn Broker.set_capacity(edit self, edit tx: Tx, id: GatewayId, capacity: BitsPerSecond) {
  if not @is_gateway(id) { fail Refusal.replaced }
  @reschedule(edit tx, schedule => schedule.set_capacity(capacity))
  @mark_plan_due(edit tx)
}

// Returns the plan's line if the gateway hasn't had it yet.
pub fn Broker.take_plan(edit self, id: GatewayId) -> Text? {
  if not @is_gateway(id) { fail Refusal.replaced }
  if not @has_gateway_news(id) { return none }
  @gateway = Gateway { id, is_plan_due: false }
  protocol.plan_line(@schedule.value)
}

// Whether a plan is due, or this gateway has been replaced.
pub fn Broker.has_gateway_news(self, id: GatewayId) -> Bool {
  @gateway != Gateway { id, is_plan_due: false }
}

fn Broker.is_gateway(self, id: GatewayId) -> Bool { @gateway?.id == id }

fn Broker.mark_plan_due(edit self, edit tx: Tx) {
  if edit @gateway is some(gateway) { gateway.is_plan_due = true }
  tx.wake_all(gateway_news)
}

// Every change to the schedule goes through here, so that everyone who's affected hears of it.
fn Broker.reschedule(edit self, edit tx: Tx, change: fn(edit Schedule) -> List<Notice>) {
  var next = copy @schedule.value
  _ = change(edit next)
  if next.plan.slots != @schedule.plan.slots { @mark_plan_due(edit tx) }
  @schedule = Frozen.of(next)
}

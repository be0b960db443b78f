// A reporting plan: how often the submersible sends each measurement. A plan is made with a budget,
// and nothing outside this module can make it spend more.
import ./catalog { Bits, Catalog, MeasurementId }

pub type Interval = Int where 1 <= it <= 86_400_000  // In milliseconds, up to a day.
pub type BitsPerSecond = Int where 0 <= it <= 1_000_000_000

// Costs are in millionths of a bit per second, so that rounding them up wastes next to nothing.
const units_per_bit = 1_000_000
const ms_per_second = 1000

// A measurement's one place in the plan. It isn't sent if it has no interval.
pub data Slot { bits: Bits, interval: Interval? = none }

fn Slot.cost(self) -> Int {
  // It's the exact rate, rounded up.
  claim result >= 0
  claim if @interval is some(ms) { (result - 1) * ms < @bits * 1_000_000_000 <= result * ms }

  interval = @interval else return 0
  (@bits * ms_per_second * units_per_bit).ceil_div(interval)
}

pub type Plan {
  pub readonly budget: BitsPerSecond,
  pub readonly slots: List<Slot>,  // One for each measurement, in the catalog's order.
  pub readonly spare: Size,        // The part of the budget that's unspent, as a cost.
}
  claim @slots.sum(slot => slot.cost()) + @spare == @budget * units_per_bit

// Returns a plan that sends nothing.
pub fn Plan.new(catalog: Catalog, budget: BitsPerSecond) -> Plan {
  slots = catalog.measurements.map(measurement => Slot { bits: measurement.bits })
  Plan { budget, slots, spare: budget * units_per_bit }
}

pub fn Plan.interval(self, id: MeasurementId) -> Interval? { @slots[id].interval }

// Whether the measurement is sent at least this often.
pub fn Plan.meets(self, id: MeasurementId, interval: Interval) -> Bool {
  @interval(id) is some(planned) and planned <= interval
}

// How much more the plan would cost if it sent the measurement at least this often.
pub fn Plan.cost_to_meet(self, id: MeasurementId, interval: Interval) -> Int {
  if @meets(id, interval) { 0 } else { Slot { ..@slots[id], interval }.cost() - @slots[id].cost() }
}

// The most that a measurement can cost while the others stay as they are.
fn Plan.room_for(self, id: MeasurementId) -> Int { @spare + @slots[id].cost() }

// Sends the measurement at least this often if the budget allows, and otherwise changes nothing.
pub fn Plan.try_to_meet(edit self, id: MeasurementId, interval: Interval) {
  claim @builds_on(old self)
  claim @meets(id, interval) or @has_no_room(id, interval)
  claim @interval(id) == (old self).interval(id) or @interval(id) == interval
  claim every other in 0..@slots.size { other == id or @slots[other] == (old @slots)[other] }

  if @meets(id, interval) { return }
  if @interval(id) is some(planned) {
    proof faster_costs_more(@slots[id].bits, interval, planned)
  }

  @spare = Size.of(@spare - @cost_to_meet(id, interval)) else return
  @slots[id].interval = interval
}

// Brings a measurement that's being sent as near to this interval as the budget allows.
pub fn Plan.speed_up(edit self, id: MeasurementId, interval: Interval) {
  require @interval(id) is not none
  claim @builds_on(old self)
  claim @interval(id) == (old self).interval(id) or (@interval(id) is some(now) and now >= interval)
  claim @meets(id, interval) or @is_at_limit(id)
  claim every other in 0..@slots.size { other == id or @slots[other] == (old @slots)[other] }

  if @meets(id, interval) { return }
  fastest = (@slots[id].bits * ms_per_second * units_per_bit).ceil_div(@room_for(id))
  @try_to_meet(id, max(interval, fastest))
}

// Whether sending the measurement at this interval would cost more than the others leave for it.
pub spec fn Plan.has_no_room(self, id: MeasurementId, interval: Interval) -> Bool {
  Slot { bits: @slots[id].bits, interval }.cost() > @room_for(id)
}

// Whether there's no room to send the measurement even a millisecond more often.
pub spec fn Plan.is_at_limit(self, id: MeasurementId) -> Bool {
  @interval(id) is some(planned) and planned > 1 and @has_no_room(id, planned - 1)
}

// This plan is an earlier one with more of its budget spent, and nothing slowed.
pub spec fn Plan.builds_on(self, earlier: Plan) -> Bool {
  @budget == earlier.budget and @slots.size == earlier.slots.size and every id in 0..@slots.size {
    @slots[id].bits == earlier.slots[id].bits
      and @room_for(id) <= earlier.room_for(id)
      and if earlier.interval(id) is some(interval) { @meets(id, interval) }
  }
}

// The two plans have the same budget, and their readings are the same sizes.
pub spec fn Plan.has_same_terms(self, other: Plan) -> Bool {
  @budget == other.budget
    and @slots.size == other.slots.size
    and every id in 0..@slots.size { @slots[id].bits == other.slots[id].bits }
}

// However a plan was made, it builds on any other whose intervals it all meets.
pub proof fn builds_on_what_it_meets(plan: Plan, other: Plan) {
  require plan.has_same_terms(other)
  require every id in 0..plan.slots.size {
    if other.interval(id) is some(interval) { plan.meets(id, interval) }
  }

  claim plan.builds_on(other)

  prove every id in 0..plan.slots.size { plan.slots[id].cost() >= other.slots[id].cost() }
}

// What had no room in a plan isn't met by one that builds on it.
pub proof fn stays_unmet(plan: Plan, earlier: Plan, id: MeasurementId, interval: Interval) {
  require plan.builds_on(earlier), id < plan.slots.size
  claim if earlier.has_no_room(id, interval) { not plan.meets(id, interval) }
}

proof fn faster_costs_more(bits: Bits, faster: Interval, slower: Interval) {
  require faster <= slower
  claim Slot { bits, interval: faster }.cost() >= Slot { bits, interval: slower }.cost()
}

// The bits in the readings that fall due in so many milliseconds.
pub spec fn bits_sent(slots: [Slot], ms: Int) -> Int {
  slots.sum(slot => if slot.interval is some(interval) { slot.bits * (ms / interval) } else { 0 })
}

// The harm that a plan must never do, stated without its costs or their rounding: however long it
// runs, it doesn't send more than its budget can carry in that time.
pub proof fn never_overloads(plan: Plan, ms: Int) {
  require ms >= 0
  claim bits_sent(plan.slots, ms) * 1000 <= plan.budget * ms

  costs_cover_bits(plan.slots, ms)
}

proof fn costs_cover_bits(slots: [Slot], ms: Int) {
  require ms >= 0
  claim bits_sent(slots, ms) * 1_000_000_000 <= slots.sum(slot => slot.cost()) * ms

  if not slots.is_empty() { costs_cover_bits(slots[..slots.size - 1], ms) }
}

// What a submersible sends if it follows the plans by README.md's timer rule. None of this runs.
// A dive is the schedule that's in force during each of its milliseconds.
//
// A timer counts in parts, and `whole` parts make a reading. That's exact when `whole` is a
// multiple of every interval in the dive, and otherwise it rounds down.
part of schedule

// The parts that a measurement earns in a millisecond.
spec fn pace(slots: [plan.Slot], id: Int, whole: Int) -> Int {
  claim result >= 0

  if whole > 0 and slots.get(id)?.interval is some(interval) { whole / interval } else { 0 }
}

spec fn earned(dive: [Schedule], id: Int, whole: Int) -> Int {
  claim result >= 0

  last = dive.last() else return 0
  earned(dive[..dive.size - 1], id, whole) + pace(last.plan.slots, id, whole)
}

// The bits in the readings that have fallen due since the dive began.
spec fn bits_due(dive: [Schedule], sizes: [Int], whole: Int) -> Int {
  size = sizes.last() else return 0
  readings = earned(dive, sizes.size - 1, whole) / max(whole, 1)
  bits_due(dive, sizes[..sizes.size - 1], whole) + size * readings
}

// The same with the fractions, in parts of a bit.
spec fn bits_earned(dive: [Schedule], sizes: [Int], whole: Int) -> Int {
  size = sizes.last() else return 0
  bits_earned(dive, sizes[..sizes.size - 1], whole) + size * earned(dive, sizes.size - 1, whole)
}

// What the stated capacity leaves for science in a millisecond, in thousandths of a bit.
spec fn room(schedule: Schedule) -> Int {
  max((schedule.link?.stated else 0) - schedule.crew_reserve, 0)
}

spec fn starts_with_sizes(slots: [plan.Slot], sizes: [Int]) -> Bool {
  sizes.size <= slots.size and every id in 0..sizes.size { slots[id].bits == sizes[id] }
}

spec fn has_sizes(schedule: Schedule, sizes: [Int]) -> Bool {
  schedule.plan.slots.size == sizes.size and starts_with_sizes(schedule.plan.slots, sizes)
}

// However the capacity and the subscriptions change, no more falls due in any period than science
// had room for, plus one reading of each measurement.
pub proof fn never_outruns_the_link(
  before: [Schedule],
  period: [Schedule],
  sizes: [Int],
  whole: Int,
) {
  require whole > 0, every size in sizes { size >= 0 }
  require every schedule in period { has_sizes(schedule, sizes) }
  claim (bits_due(before + period, sizes, whole) - bits_due(before, sizes, whole)) * 1000
    <= period.sum(schedule => room(schedule)) + sizes.sum() * 1000

  // What falls due was either earned in the period, or carried into it.
  earnings_fit(before, period, sizes, whole)
  less_than_a_reading_is_carried(before, sizes, whole)
}

proof fn less_than_a_reading_is_carried(dive: [Schedule], sizes: [Int], whole: Int) {
  require whole > 0, every size in sizes { size >= 0 }
  claim 0
    <= bits_earned(dive, sizes, whole) - bits_due(dive, sizes, whole) * whole
    <= sizes.sum() * whole

  if not sizes.is_empty() {
    less_than_a_reading_is_carried(dive, sizes[..sizes.size - 1], whole)
  }
}

proof fn earnings_fit(before: [Schedule], period: [Schedule], sizes: [Int], whole: Int) {
  require whole > 0, every schedule in period { has_sizes(schedule, sizes) }
  claim (bits_earned(before + period, sizes, whole) - bits_earned(before, sizes, whole)) * 1000
    <= period.sum(schedule => room(schedule)) * whole

  if period.last() is some(last) {
    earnings_fit(before, period[..period.size - 1], sizes, whole)
    one_more_millisecond(before + period[..period.size - 1], last, sizes, whole)
    crew_is_never_crowded_out(last, whole)
  }
}

// A millisecond earns as many parts of a bit as its plan would send bits in `whole` milliseconds.
proof fn one_more_millisecond(dive: [Schedule], next: Schedule, sizes: [Int], whole: Int) {
  require whole > 0, starts_with_sizes(next.plan.slots, sizes)
  claim bits_earned(dive + [next], sizes, whole)
    == bits_earned(dive, sizes, whole) + plan.bits_sent(next.plan.slots[..sizes.size], whole)

  if not sizes.is_empty() {
    one_more_millisecond(dive, next, sizes[..sizes.size - 1], whole)
  }
}

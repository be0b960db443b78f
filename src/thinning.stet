// Chooses which of a measurement's readings go to one scientist. It goes by when they were taken,
// since the link loses some readings and delivers others in bursts.
import ./plan { Interval }
import ./planner { Request }

pub type Timestamp = Size  // In milliseconds, on the submersible's clock.

// How often a scientist gets a measurement that's sent every `planned`. It's the longest whole
// number of those intervals that isn't slower than they desire, or else every reading.
pub fn delivery_interval(request: Request, planned: Interval) -> Interval {
  claim result % planned == 0 and result >= planned
  claim result <= max(request.desired, planned) and result + planned > request.desired

  max(request.desired / planned, 1) * planned
}

// Whether to pass on a reading, given when the last one that was passed on was taken.
pub fn is_due(request: Request, planned: Interval, last: Timestamp?, taken: Timestamp) -> Bool {
  require planned <= request.slowest

  // A reading is only held back if the next will come in time for the slowest acceptable interval.
  claim result or (last is some(at) and at <= taken and taken + planned - at <= request.slowest)

  // Readings that are on time are passed on at exactly the delivery interval.
  claim if last is some(at) and at <= taken and (taken - at) % planned == 0 {
    result == (taken - at >= delivery_interval(request, planned))
  }

  previous = last else return true
  elapsed = taken - previous

  // The clock was set back, or the last timestamp was wrong. Waiting for it could take forever.
  if elapsed < 0 { return true }

  // Half a planned interval of slack keeps a reading that's slightly early from being skipped.
  elapsed >= delivery_interval(request, planned) - planned / 2
    or not can_wait(request, planned, previous, taken)
}

// Whether the planned reading after the one at `taken` will come soon enough after `last`.
pub fn can_wait(request: Request, planned: Interval, last: Timestamp, taken: Timestamp) -> Bool {
  taken + planned - last <= request.slowest
}

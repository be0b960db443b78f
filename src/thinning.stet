// Chooses which of a measurement's readings go to one scientist. It goes by when they were taken,
// since the link loses some readings and delivers others in bursts.
import ./plan { Interval }
import ./planner { Request }

pub type Timestamp = Size  // In milliseconds, on the submersible's clock.

// How often a scientist gets a measurement that's sent every `planned`. It's the longest whole
// number of those intervals that isn't slower than they desire, or else every reading.
pub fn delivery_interval(request: Request, planned: Interval) -> Interval {
  claim result % planned == 0 and result >= planned
  claim result <= max(request.desired, planned) and result + planned > request.desired

  max(request.desired / planned, 1) * planned
}

// When a scientist's last reading was taken, and the last that was either sent or held back for
// them.
pub data History { sent: Timestamp, latest: Timestamp } where sent <= latest

// Whether to pass on a reading.
pub fn is_due(request: Request, planned: Interval, history: History?, taken: Timestamp) -> Bool {
  require planned <= request.slowest

  // A reading is only held back if the clock hasn't gone back, and the next will come in time for
  // the slowest acceptable interval.
  claim result
    or (history is some(past)
      and past.latest <= taken
      and taken + planned - past.sent <= request.slowest)

  // Readings that are on time are passed on at exactly the delivery interval.
  claim if history is some(past) and past.latest <= taken and (taken - past.sent) % planned == 0 {
    result == (taken - past.sent >= delivery_interval(request, planned))
  }

  History { sent, latest } = history else return true

  // The clock was set back, or a timestamp was wrong, so we can't tell how long they've waited.
  if taken < latest { return true }

  // Half a planned interval of slack keeps a reading that's slightly early from being skipped.
  taken - sent >= delivery_interval(request, planned) - planned / 2
    or not can_wait(request, planned, sent, taken)
}

// Whether the planned reading after the one at `taken` will come soon enough after `last`.
pub fn can_wait(request: Request, planned: Interval, last: Timestamp, taken: Timestamp) -> Bool {
  taken + planned - last <= request.slowest
}

// Chooses which readings go to one scientist. It goes by when they were taken, since the link loses
// some readings and delivers others in bursts.
//
// Each reading is either sent or held back, on the promise that the next will come in time. The
// latest one that was held back is released if a slower plan breaks that promise. It's dropped when
// another reading comes or the subscription is suspended. Only unsubscribing forgets the times.
import ./catalog { MeasurementId }
import ./plan { Interval }
import ./planner { Request }

pub type Timestamp = Size  // In milliseconds, on the submersible's clock.

// How often a scientist gets a measurement that's sent every `planned`. It's the longest whole
// number of those intervals that isn't slower than they desire, or else every reading.
pub fn delivery_interval(request: Request, planned: Interval) -> Interval {
  claim result % planned == 0 and result >= planned
  claim result <= max(request.desired, planned) and result + planned > request.desired

  max(request.desired / planned, 1) * planned
}

// One scientist's readings of one measurement.
pub type Feed {
  sent: Timestamp,  // When the last one that they were sent was taken.
  latest: Timestamp,  // The same for the last that was either sent or held back.
  pub readonly held: Frozen<Text>? = none,  // The line of that latest one, while it's being held.
} where sent <= latest

// All that thinning remembers for one scientist.
pub type Thinner { pub readonly feeds: Map<MeasurementId, Feed> = Map() }

pub fn Thinner.new() -> Thinner { Thinner {} }

// Returns whether to send this reading's line now. If not, it's held back.
pub fn Thinner.offer(
  edit self,
  request: Request,
  planned: Interval,
  taken: Timestamp,
  line: Frozen<Text>,
) -> Bool {
  require planned <= request.slowest
  claim result == is_due(request, planned, (old @feeds).get(request.measurement), taken)
  claim @has_other_feeds_of(old self, request.measurement)
  claim @feeds.get(request.measurement) is some(now)
    and now.latest == taken
    and if result {
      now.sent == taken and now.held is none
    } else {
      now.sent == (old @feeds)[request.measurement].sent and now.held == line
    }

  if edit @feeds.get(request.measurement) is some(feed)
      and not is_due(request, planned, feed, taken) {
    feed = Feed { sent: feed.sent, latest: taken, held: line }
    return false
  }

  @feeds[request.measurement] = Feed { sent: taken, latest: taken }
  true
}

// Whether a reading is being held back that has to be released, now that the plan has slowed to
// `planned`.
pub fn Thinner.must_release(self, request: Request, planned: Interval) -> Bool {
  feed = @feeds.get(request.measurement) else return false
  feed.held is not none and not can_wait(request, planned, feed.sent, feed.latest)
}

// Returns the line that's being held back, which then counts as sent.
pub fn Thinner.release(edit self, measurement: MeasurementId) -> Frozen<Text> {
  claim @has_other_feeds_of(old self, measurement)
  claim (old @feeds).get(measurement) is some(before)
    and before.held == result
    and @feeds.get(measurement) == Feed { sent: before.latest, latest: before.latest }

  edit feed = @feeds[measurement]
  feed.sent = feed.latest
  feed.held.take() else panic("no reading is being held")
}

// A held reading would be stale by the time the subscription resumes. Its time is kept, to tell
// whether the clock has been set back since.
pub fn Thinner.suspend(edit self, measurement: MeasurementId) {
  if edit @feeds.get(measurement) is some(feed) { feed.held = none }
}

// If they subscribe again, they get the very next reading.
pub fn Thinner.forget(edit self, measurement: MeasurementId) { @feeds.swap_remove(measurement) }

// Nothing has changed for any measurement but this one.
spec fn Thinner.has_other_feeds_of(self, earlier: Thinner, measurement: MeasurementId) -> Bool {
  every other: MeasurementId {
    other == measurement or @feeds.get(other) == earlier.feeds.get(other)
  }
}

// Whether to send a reading, given those that came before it.
pub fn is_due(request: Request, planned: Interval, feed: read Feed?, taken: Timestamp) -> Bool {
  require planned <= request.slowest

  // A reading is only held back if the clock hasn't gone back, and the next will come in time for
  // the slowest acceptable interval.
  claim result
    or (feed is some(past)
      and past.latest <= taken
      and taken + planned - past.sent <= request.slowest)

  // Readings that are on time are passed on at exactly the delivery interval.
  claim if feed is some(past) and past.latest <= taken and (taken - past.sent) % planned == 0 {
    result == (taken - past.sent >= delivery_interval(request, planned))
  }

  Feed { sent, latest, .. } = feed else return true

  // The clock was set back, or a timestamp was wrong, so we can't tell how long they've waited.
  if taken < latest { return true }

  // Half a planned interval of slack keeps a reading that's slightly early from being skipped.
  taken - sent >= delivery_interval(request, planned) - planned / 2
    or not can_wait(request, planned, sent, taken)
}

// Whether the planned reading after the one at `taken` will come soon enough after `sent`.
fn can_wait(request: Request, planned: Interval, sent: Timestamp, taken: Timestamp) -> Bool {
  taken + planned - sent <= request.slowest
}

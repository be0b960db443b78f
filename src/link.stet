// A link that's up: the capacity that its gateway last stated, and the working capacity that plans
// are built for. That one falls at once but is slow to rise, so that a plan outlasts a wobble.
import ./plan { BitsPerSecond }

pub type Percent = Int where 0 <= it <= 50
pub type SettleTime = Duration where 1s <= it <= 1h

// How far the working capacity may be below the stated one, and how long it waits before rising.
pub data Damping { wobble: Percent, settle: SettleTime }

// The least working capacity that this stated one allows.
fn Damping.floor(self, stated: BitsPerSecond) -> BitsPerSecond {
  claim (result - 1) * 100 < stated * (100 - @wobble) <= result * 100

  (stated * (100 - @wobble)).ceil_div(100)
}

pub type Link {
  pub readonly damping: Damping,
  pub readonly stated: BitsPerSecond,
  pub readonly working: BitsPerSecond,

  // When the working capacity last changed or was equal to the stated one, and the lowest capacity
  // that has stood since.
  waiting_since: MonotonicTime,
  lowest: BitsPerSecond,
}
  claim @working <= @stated and (@stated - @working) * 100 <= @stated * @damping.wobble
  claim if @working == @stated { @lowest == @stated } else { @working < @lowest <= @stated }

pub fn Link.new(damping: Damping, stated: BitsPerSecond, now: MonotonicTime) -> Link {
  claim result.damping == damping and result.stated == stated and result.working == stated

  Link { damping, stated, working: stated, waiting_since: now, lowest: stated }
}

// How long it is until the working capacity will settle, if nothing more is stated.
pub fn Link.time_to_settle(self, now: MonotonicTime) -> Duration? {
  if @working == @stated { none } else { @damping.settle - (now - @waiting_since) }
}

pub fn Link.is_due(self, now: MonotonicTime) -> Bool {
  @time_to_settle(now) is some(left) and left <= 0s
}

// Returns the link as it is after any settling that's due. A second rise always reaches the stated
// capacity, so there's never a third.
pub fn Link.settled(self, now: MonotonicTime) -> Link {
  claim result.damping == @damping and result.stated == @stated and not result.is_due(now)

  @risen_if_due(now).risen_if_due(now)
}

// A rise counts from when it was due, so that a timer that's late doesn't put off the next one.
fn Link.risen_if_due(self, now: MonotonicTime) -> Link {
  if not @is_due(now) { return self }
  Link {
    ..self,
    working: @lowest,
    waiting_since: @waiting_since + @damping.settle,
    lowest: @stated,
  }
}

// Returns the link as it is after any settling that's due, and then this statement.
pub fn Link.restated(self, stated: BitsPerSecond, now: MonotonicTime) -> Link {
  claim result.damping == @damping and result.stated == stated

  before = @settled(now)
  working = before.working.clamp(@damping.floor(stated), stated)
  if working != before.working or before.working == before.stated {
    Link { ..before, stated, working, waiting_since: now, lowest: stated }
  } else {
    Link { ..before, stated, lowest: min(before.lowest, stated) }
  }
}

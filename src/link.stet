// A link that's up: the capacity that its gateway last stated, and the working capacity that plans
// are built for. That one falls at once but is slow to rise, so that a plan outlasts a wobble.
import ./plan { BitsPerSecond }

pub type Percent = Int where 0 <= it <= 50
pub type SettleTime = Duration where 1s <= it <= 1h

// How far the working capacity may be below the stated one, and how long it waits before rising.
pub data Damping { wobble: Percent, settle: SettleTime }

// The least working capacity that this stated one allows.
fn Damping.floor(self, stated: BitsPerSecond) -> BitsPerSecond {
  claim (result - 1) * 100 < stated * (100 - @wobble) <= result * 100

  (stated * (100 - @wobble)).ceil_div(100)
}

pub type Link {
  pub readonly damping: Damping,
  pub readonly stated: BitsPerSecond,
  pub readonly working: BitsPerSecond,

  // When the working capacity last changed or was equal to the stated one, and the lowest capacity
  // that has stood since.
  waiting_since: MonotonicTime,
  lowest: BitsPerSecond,

  // When the stated capacity last changed.
  stated_since: ProofOnly<MonotonicTime>,
}
  claim @working <= @stated and (@stated - @working) * 100 <= @stated * @damping.wobble
  claim if @working == @stated { @lowest == @stated } else { @working < @lowest <= @stated }

  // At most two waits follow a change in the stated capacity, and the second one ends at it.
  claim if @working < @stated {
    @waiting_since - @stated_since <= if @lowest == @stated { @damping.settle } else { 0s }
  }

pub fn Link.new(damping: Damping, stated: BitsPerSecond, now: MonotonicTime) -> Link {
  claim result.damping == damping and result.stated == stated and result.working == stated
  claim result.waiting_since == now and result.stated_since == now

  Link {
    damping,
    stated,
    working: stated,
    waiting_since: now,
    lowest: stated,
    stated_since: proof_only(now),
  }
}

// How long it is until the working capacity will settle, if nothing more is stated.
pub fn Link.time_to_settle(self, now: MonotonicTime) -> Duration? {
  if @working == @stated { none } else { @damping.settle - (now - @waiting_since) }
}

pub fn Link.is_due(self, now: MonotonicTime) -> Bool {
  @time_to_settle(now) is some(left) and left <= 0s
}

// Returns the link as it is after any settling that's due. A second rise always reaches the stated
// capacity, so there's never a third.
pub fn Link.settled(self, now: MonotonicTime) -> Link {
  claim result.damping == @damping and result.stated == @stated and not result.is_due(now)
  claim result.stated_since == @stated_since

  // It doesn't move until a whole wait is over, and then the next wait counts from that rise.
  claim if @working == @stated or now - @waiting_since < @damping.settle {
    result == self
  } else if @lowest == @stated or now - @waiting_since < @damping.settle * 2 {
    result.working == @lowest
      and result.waiting_since - @waiting_since == @damping.settle
      and result.lowest == @stated
  } else {
    result.working == @stated and result.waiting_since - @waiting_since == @damping.settle * 2
  }

  // Nothing is held back of a capacity that has stood still for twice the settling time.
  claim if now - @stated_since >= @damping.settle * 2 { result.working == @stated }

  @risen_if_due(now).risen_if_due(now)
}

// A rise counts from when it was due, so that a timer that's late doesn't put off the next one.
fn Link.risen_if_due(self, now: MonotonicTime) -> Link {
  if not @is_due(now) { return self }
  Link {
    ..self,
    working: @lowest,
    waiting_since: @waiting_since + @damping.settle,
    lowest: @stated,
  }
}

// Returns the link as it is after any settling that's due, and then this statement.
pub fn Link.restated(self, stated: BitsPerSecond, now: MonotonicTime) -> Link {
  require now >= @waiting_since
  claim result.damping == @damping and result.stated == stated
  claim result.stated_since == if stated == @stated { @stated_since } else { now }

  // It only falls as far as the stated capacity, and only rises as far as its limit forces it to.
  claim result.working == min(@settled(now).working, stated)
    or (result.working > @settled(now).working and result.is_at_limit())

  // A wait that's under way carries on, unless the working capacity moves.
  claim if @settled(now).working < @stated and result.working == @settled(now).working {
    result.waiting_since == @settled(now).waiting_since
      and result.lowest == min(@settled(now).lowest, stated)
  } else {
    result.waiting_since == now and result.lowest == stated
  }

  before = @settled(now)
  working = before.working.clamp(@damping.floor(stated), stated)
  starts_afresh = working != before.working or before.working == before.stated
  Link {
    damping: @damping,
    stated,
    working,
    waiting_since: if starts_afresh { now } else { before.waiting_since },
    lowest: if starts_afresh { stated } else { min(before.lowest, stated) },
    stated_since: proof_only(if stated == @stated { @stated_since } else { now }),
  }
}

// Whether any lower working capacity would be too far below the stated one.
spec fn Link.is_at_limit(self) -> Bool {
  (@stated - @working + 1) * 100 > @stated * @damping.wobble
}

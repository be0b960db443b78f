// A link that's up: the capacity that its gateway last stated, and the working capacity that plans
// are built for. That one falls at once but is slow to rise, so that a plan outlasts a wobble.
import ./plan { BitsPerSecond }

pub type Percent = Int where 0 <= it <= 50

// How far the working capacity may be below the stated one.
pub data Damping { wobble: Percent = 0 }

// The least working capacity that this stated one allows.
fn Damping.floor(self, stated: BitsPerSecond) -> BitsPerSecond {
  claim (result - 1) * 100 < stated * (100 - @wobble) <= result * 100

  (stated * (100 - @wobble)).ceil_div(100)
}

pub type Link {
  pub readonly damping: Damping,
  pub readonly stated: BitsPerSecond,
  pub readonly working: BitsPerSecond,
}
  claim @working <= @stated and (@stated - @working) * 100 <= @stated * @damping.wobble

pub fn Link.new(damping: Damping, stated: BitsPerSecond) -> Link {
  claim result.damping == damping and result.stated == stated and result.working == stated

  Link { damping, stated, working: stated }
}

pub fn Link.restated(self, stated: BitsPerSecond) -> Link {
  claim result.damping == @damping and result.stated == stated

  Link { ..self, stated, working: @working.clamp(@damping.floor(stated), stated) }
}

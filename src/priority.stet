// Holds scientists' commands while the gateway has lines waiting. Connections take turns a line at
// a time, and a command from each of 200 scientists can take half a second. So without this, the
// gateway's lines would pile up, and a fade would wait behind them.
import server/listener

// So that a gateway that floods us, or gets stuck, can't shut the scientists out.
const longest_hold = 1s

pub shared port Priority = Hold { begin, end, deadline }

pub type Hold { until: MonotonicTime? = none }

pub fn Hold.new() -> Hold { Hold {} }

// A hold that's under way isn't extended.
fn Hold.begin(edit self, now: MonotonicTime) { @until = @deadline(now) else (now + longest_hold) }

fn Hold.end(edit self) { @until = none }

// When the hold that's under way will run out, if there is one.
fn Hold.deadline(self, now: MonotonicTime) -> MonotonicTime? {
  if @until is some(until) and now < until { until } else { none }
}

// Call this as each of the gateway's lines is read.
pub fn note_backlog(gateway: listener.Connection) {
  if gateway.buffered().has('\n') or Net.peek(gateway.socket) is :has_input {
    Priority.begin(Clock.monotonic())
  } else {
    Priority.end()
  }
}

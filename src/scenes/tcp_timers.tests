// The simulated network has no TCP timers, so this models Linux's, starting from its defaults.
// slow/vanish.py runs the real ones.
import sockets { OptionValue, SocketOption }

pub type TcpTimers {
  user_timeout: Duration? = none,
  keepalive_idle: Duration = 2h,
  keepalive_interval: Duration = 75s,
  keepalive_probes: Int = 9,
}

pub fn TcpTimers.new() -> TcpTimers { TcpTimers {} }

pub fn TcpTimers.set(edit self, option: SocketOption, value: OptionValue) {
  match (option, value) {
    (:user_timeout, :time(time)) => @user_timeout = if time == 0s { none } else { time }
    (:keepalive_idle, :time(time)) => @keepalive_idle = if time == 0s { forever } else { time }
    (:keepalive_interval, :time(time)) => @keepalive_interval = time
    (:keepalive_probes, :number(count)) => @keepalive_probes = count
    else => {}
  }
}

// Returns the longest that a connection lasts after its peer vanishes, given when it's next written
// to.
pub fn TcpTimers.time_to_give_up(self, next_write: Duration) -> Duration {
  by_probes = match @user_timeout {
    // The timeout is only noticed when a later probe is due.
    some(timeout) => max(timeout, @keepalive_idle) + @keepalive_interval
    none => @keepalive_idle + @keepalive_interval * @keepalive_probes
  }

  // Probing stops while data is unacknowledged, and the timeout starts again for that data.
  if next_write < by_probes { next_write + (@user_timeout else 15m) } else { by_probes }
}

// The timer that settles the working capacity when that's due, whether or not anyone sends
// anything.
import shared_state
import tasks
import ./broker { Shared }

// Runs until it's canceled. Each statement of the capacity wakes it, since that may move the time.
pub fn keep_time() {
  while broker.settling_news.wait(time_to_settle()) is not :canceled {
    if time_to_settle() > 0s { continue }

    // A panic here would otherwise end the broker, where any other change's ends one connection.
    tasks.isolated(settle) catch why {
      Log.line("can't settle the working capacity: {why}")
      _ = tasks.sleep(1s)
    }
  }
}

fn time_to_settle() -> Duration {
  now = Clock.monotonic()
  shared_state.read(Shared, state => state.schedule.link?.time_to_settle(now)) else forever
}

fn settle() {
  shared_state.change(Shared, (state, tx) => state.settle(edit tx, Clock.monotonic()))
}

// The timer that README.md gives a submersible for each measurement. Tests of what we promise about
// one that follows the plans all use this.
import ./catalog
import ./link { Damping, Percent }
import ./plan { Interval }
import ./planner { Importance, Request }
import ./schedule { Schedule, ScientistId }

// It has earned exactly `earned / whole` of a reading.
pub type Timer { earned: Int = 0, whole: Int = 1 }

pub fn Timer.new() -> Timer { Timer {} }

// Lets a millisecond pass under this planned interval, and returns whether a reading is due.
pub fn Timer.tick(edit self, planned: Interval?) -> Bool {
  interval = planned else return false
  scale = interval / @whole.gcd(interval)
  @whole *= scale
  @earned = @earned * scale + @whole / interval
  if @earned < @whole { return false }
  @earned -= @whole
  true
}

test "a timer starts at nothing, carries fractions over, and earns nothing out of the plan" {
  plans: List<Interval?> = [3, 3, 3, 3, none, none, 2, 2, 3, 3, 1]
  var timer = Timer(), due = List<Int>()
  for ms, planned in plans {
    if timer.tick(planned) { due.push(ms) }
  }

  expect due == [2, 7, 9, 10]
}

type Sensor = Int where 0 <= it <= 2
type Milliseconds = Int where 1 <= it <= 30
type Capacity = Int where 900 <= it <= 2000
type Wishes = List<(Sensor, Milliseconds, Milliseconds, Importance)> where 1 <= it.size <= 5

// Each capacity, or an outage, and how long it lasts.
type Weather = List<(Capacity?, Milliseconds)> where 2 <= it.size <= 5

test "however the capacity changes, no period has more than its room and one reading of each" (
  wishes: Wishes,
  weather: Weather,
  wobble: Percent,
) {
  sizes = [1, 2, 5]
  sensors = catalog.parse("depth 1\ntemp 2\nimage 5")
  var schedule = Schedule(sensors, 1000, Damping { wobble, settle: 1s })
  var now = Clock.monotonic(), timers = sizes.map(_ => Timer())
  for who, (measurement, a, b, importance) in wishes {
    request = Request { measurement, desired: min(a, b), slowest: max(a, b), importance }
    _ = schedule.subscribe(ScientistId(who), request)
  }

  // The most by which any period that ends now has overspent, in thousandths of a bit. The weather
  // repeats, so that a small excess adds up.
  var excess = 0
  for _ in 0..30 {
    for (capacity, ms) in weather {
      _ = match capacity {
        some(stated) => schedule.set_capacity(stated, now)
        none => schedule.lose_link()
      }

      for _ in 0..ms {
        for id, edit timer in timers {
          if timer.tick(schedule.plan.interval(id)) { excess += sizes[id] * 1000 }
        }

        room = max((capacity else 0) - 1000, 0)
        excess = max(excess - room, 0)
        expect excess <= sizes.sum() * 1000
      }

      now += 1ms * ms
    }
  }
}

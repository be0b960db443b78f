// The timer that README.md gives a submersible for each measurement. Tests of what we promise about
// one that follows the plans all use this.
import ./plan { Interval }

pub type Timer { since_last: Int = 0 }

pub fn Timer.new() -> Timer { Timer {} }

// Lets a millisecond pass under this planned interval, and returns whether a reading is due.
pub fn Timer.tick(edit self, planned: Interval?) -> Bool {
  @since_last += 1
  interval = planned else return false
  if @since_last < interval { return false }
  @since_last = 0
  true
}

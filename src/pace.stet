// Turns real time into simulated seconds.

// The simulated seconds in each real one. At 0 the clock is paused.
pub type Speed = Int where 0 <= it <= 3600

// After a stall the simulation catches up over several ticks, so that requests are still answered.
const max_seconds_at_once = 3600

// `owed` is the simulated time that had passed by `counted_to`, and hasn't been run.
pub type Pace { counted_to: MonotonicTime, owed: Duration = 0s }

pub fn Pace.new(now: MonotonicTime) -> Pace { Pace { counted_to: now } }

// Returns how many seconds to run now, given the speed that has held since the last call.
pub fn Pace.take_due(edit self, speed: Speed, now: MonotonicTime) -> Int {
  claim if speed == 0 { result == 0 }

  elapsed = now - replace(edit @counted_to, now)
  if speed == 0 { return 0 }
  @owed += elapsed * speed
  seconds = min(@owed.seconds(), max_seconds_at_once)
  @owed -= 1s * seconds
  seconds
}

// Keeps any part of a second, so that the clock still moves however often its speed is changed.
pub fn Pace.drop_backlog(edit self) { @owed -= @owed.round_down(1s) }

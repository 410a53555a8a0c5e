// The three ways that the clock moves: with real time, by an advance, and back to the mark.
part of state

const max_advance = 86_400  // seconds

// ## Keeping time

// Brings the simulation up to the real time.
pub fn State.keep_time(edit self, now: MonotonicTime) {
  // While paused, waiting changes no reading and no watch.
  claim if (old self).is_paused() { identical(@unit, old @unit) }
  claim identical(@watchers, old @watchers)

  // Time ends no override and no mark.
  claim identical(@marked, old @marked)
  claim identical(@unit.overrides, old @unit.overrides)

  @unit.run(@pace.take_due(@unit.speed(), now))
}

// ## Advancing

pub fn State.admit(self, advance: Advance) fails Refusal {
  claim if @unit.value(:unit(:clock_speed)) > 0 {
    fails Refusal.clock_running
  } else if advance.time - @time() > 86_400 {
    fails Refusal.too_far
  } else {
    succeeds
  }

  if not @is_paused() { fail :clock_running }
  if advance.time > @time() + max_advance { fail :too_far }
}

fn State.meets(self, condition: Condition) -> Bool {
  reading = @unit.value(condition.point)
  match condition.side {
    :above => reading > condition.value
    :below => reading < condition.value
  }
}

pub type Progress = moved(List<Delivery>) | stopped(time: Int, Stop)

// Runs one second of an advance and checks the watches, unless the advance has to stop here. A
// second doesn't depend on which advance runs it, so a trial can be split anywhere.
pub fn State.advance(edit self, advance: Advance, is_busy: Bool, now: MonotonicTime) -> Progress {
  // It goes a second at a time, never past its time, and a stop changes nothing.
  claim match result {
    :moved(_) => @time() == (old self).time() + 1 and @time() <= advance.time and not is_busy
    :stopped(time, _) => time == @time() and identical(self, old self)
  }

  // It never leaves a second that meets its `until`, and gives the first reason that applies.
  claim (result is :stopped(_, :until)) == (old self).has_reached(advance)
  claim if result is :stopped(time, :time) { time >= advance.time }
  claim if result is :stopped(time, :busy) { time < advance.time and is_busy }

  // After each second, every caller is sent just what it's owed.
  claim if result is :moved(deliveries) { (old self).is_paid_by(deliveries, @unit.values(), now) }

  // It ends no mark and no override, so the clock stays paused.
  claim identical(@marked, old @marked)
  claim identical(@unit.overrides, old @unit.overrides) and @unit.speed() == old @unit.speed()

  if advance.until is some(until) and @meets(until) { return :stopped(@time(), :until) }
  if @time() >= advance.time { return :stopped(@time(), :time) }
  if is_busy { return :stopped(@time(), :busy) }
  @unit.run(1)
  :moved(@take_reports(now))
}

// ## The mark

fn State.mark(edit self) fails Refusal {
  if not @is_paused() { fail :clock_running }
  @marked = Frozen.of(@unit)
}

fn State.rewind(edit self) fails Refusal {
  if not @is_paused() { fail :clock_running }
  marked = @marked else fail :cannot_rewind
  @unit.rewind(marked.value)
}

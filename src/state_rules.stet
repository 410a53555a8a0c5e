// The terms that the state's claims are written in, and a proof. None of this runs in the server.
// It says the rules apart from the code on purpose, so that one slip can't change both.
part of state

// ## Requests

spec fn State.allows(self, command: Command, caller: net.Peer) -> Bool {
  match command {
    :points | :read(_) | :overrides | :unwatch(_) | :why => true
    :set(point, value) => point.range() is some(range) and range.low <= value <= range.high
    :release(point) => point.range() is not none
    :watch(_, _) => @watchers.size() < 1000 or @watchers.has(caller)
    :reset(number) =>
      @unit.trip() is none or (@unit.trip() == number and @unit.value(:unit(:freeze_temp)) >= 70)
    :mark => @unit.value(:unit(:clock_speed)) == 0
    :rewind => @unit.value(:unit(:clock_speed)) == 0
      and @marked is some(marked)
      and (@unit.trip() is none or @unit.trip() == marked.value.trip())
  }
}

// The request may change the simulation. Asking, watching and marking don't.
spec fn is_write(command: Command) -> Bool {
  command is :set(_, _) | :release(_) | :reset(_) | :rewind
}

// The answer is what the state shows, and a watch, its end or a reset has taken effect.
spec fn State.bears_out(self, answer: Text, command: Command, caller: net.Peer) -> Bool {
  match command {
    :read([point]) => answer == protocol.reading(point, @unit.value(point))
    :why => answer == protocol.explanation(@unit.effort())
    :mark | :rewind => @marked is some(marked)
      and answer == protocol.reading(points.clock, marked.value.value(points.clock))
    :watch(point, threshold) => @watch_on(caller, point) is some(kept)
      and kept.threshold == threshold
      and answer == protocol.numbered_reading(kept.last)
    :unwatch(point) => @watch_on(caller, point) is none
    :reset(_) => @unit.trip() is none
    :points | :read(_) | :set(_, _) | :release(_) | :overrides => true
  }
}

// Only a write touches the simulation. Only watching touches a watch, and then just the caller's.
spec fn State.has_left_the_rest(self, command: Command, caller: net.Peer, before: State) -> Bool {
  (is_write(command) or identical(@unit, before.unit))
    and (command is :watch(_, _) | :unwatch(_) or identical(@watchers, before.watchers))
    and every other: net.Peer {
      other == caller or identical(@watchers.get(other), before.watchers.get(other))
    }
}

// A set or a release changes just the override that it names, and a rewind restores them all.
spec fn State.has_overrides_after(self, command: Command, succeeded: Bool, before: State) -> Bool {
  every point: Point {
    @unit.overrides.get(point) == match command {
      :set(named, value) if succeeded and named == point => value
      :release(named) if named == point => none
      :rewind if succeeded and before.marked is some(marked) => marked.value.overrides.get(point)
      else => before.unit.overrides.get(point)
    }
  }
}

// The command is a reset that names the trip that stands.
spec fn State.is_reset_by(self, command: Command) -> Bool {
  command is :reset(number) and @unit.trip() == number
}

// Only a reset ends a trip. No request starts one, but a rewind can bring the marked one back. And
// none frees a trip's number, so a late copy of a reset can't clear a later trip.
spec fn State.has_trip_after(self, command: Command, before: State) -> Bool {
  is_brought_back = command is :rewind
    and before.unit.trip() is none
    and @marked is some(marked)
    and @unit.trip() == marked.value.trip()
  (@unit.trip() == before.unit.trip() or before.is_reset_by(command) or is_brought_back)
    and @unit.trip_count() == before.unit.trip_count()
}

// ## The mark

// The mark holds the building as it was, and nothing else has changed.
spec fn State.has_only_marked(self, before: State) -> Bool {
  @marked is some(marked)
    and identical(marked.value, before.unit)
    and identical(self, State { ..before, marked: @marked })
}

spec fn State.is_back_at_mark(self) -> Bool {
  @marked is some(marked) and @unit.is_back_at(marked.value)
}

// ## Advancing

// The advance has an `until`, and its point reads strictly on that side of its value.
spec fn State.has_reached(self, advance: Advance) -> Bool {
  advance.until is some(until)
    and (@unit.value(until.point) - until.value).sign() == if until.side is :above { 1 } else { -1 }
}

// A second in the building doesn't depend on the advance, the real time, the watches or the mark.
pub proof fn a_second_is_the_same_in_any_advance(
  one: State,
  other: State,
  advances: (Advance, Advance),
  times: (MonotonicTime, MonotonicTime),
) {
  require identical(one.unit, other.unit)
  claim if one.after(advances.0, times.0) is some(unit)
      and other.after(advances.1, times.1) is some(again) {
    identical(unit, again)
  }
}

// For that proof: the building after the advance's next second, unless it stops first.
fn State.after(self, advance: Advance, now: MonotonicTime) -> Unit? {
  var next = copy self
  if next.advance(advance, false, now) is :moved(_) { next.unit } else { none }
}

// ## Watches

spec fn State.watch_on(self, caller: net.Peer, point: Point) -> Watch? {
  (try @watchers.get(caller)).on(point)
}

spec fn State.owes(
  self,
  caller: net.Peer,
  report: Report,
  values: Values,
  now: MonotonicTime,
) -> Bool {
  @watchers.get(caller) is some(watches) and watches.owes(report, values, now)
}

spec fn is_sent(deliveries: [Delivery], caller: net.Peer, report: Report) -> Bool {
  any delivery in deliveries { delivery.watcher == caller and delivery.reports.has(report) }
}

// The deliveries hold just the reports that the callers' own watches owe them at these values.
spec fn State.is_paid_by(self, deliveries: [Delivery], values: Values, now: MonotonicTime) -> Bool {
  every caller: net.Peer {
    every report: Report {
      is_sent(deliveries, caller, report)
        == (@watchers.keys().has(caller) and @owes(caller, report, values, now))
    }
  }
}

// A write's reports follow it at once if the clock was paused before or after it, and else wait.
spec fn State.has_reported_write(
  self,
  deliveries: [Delivery],
  before: State,
  now: MonotonicTime,
) -> Bool {
  if before.is_paused() or @is_paused() {
    before.is_paid_by(deliveries, @unit.values(), now)
  } else {
    deliveries.is_empty()
  }
}

spec fn State.owes_nothing(self, caller: net.Peer, now: MonotonicTime) -> Bool {
  every report: Report { not @owes(caller, report, @unit.values(), now) }
}

// Carries out every request but an advance.
part of state

// What follows "ok" in a reply, and the reports to send straight after it.
pub data Response { answer: Text, deliveries: List<Delivery> }

// Carries out a request, and whatever follows from it for the clock and the watches.
pub fn State.respond(
  edit self,
  command: Command,
  caller: net.Peer,
  now: MonotonicTime,
) -> Response {
  claim succeeds == (old self).allows(command, caller)
  claim if fails { identical(self, old self) }

  // The answer is the request's own, and nothing else changes an override or the mark.
  claim if succeeds {
    State.carry_out(_, command, caller, _) returned result.answer
  }

  claim @has_overrides_after(command, succeeds, before: old self)
  claim command is :mark or identical(@marked, old @marked)

  // A mark remembers the building, and changes nothing else and reports nothing.
  claim if command is :mark and succeeds {
    @marked is some(marked)
      and identical(marked.value, old @unit)
      and identical(self, State { ..old self, marked: @marked })
      and result.deliveries.is_empty()
  }

  // A rewind goes back to the mark, where the clock is still paused.
  claim if command is :rewind and succeeds {
    @marked is some(marked) and @unit.is_back_at(marked.value) and @is_paused()
  }

  // While paused, no other request moves the clock, and nor does the one that starts it again.
  claim if (old self).is_paused() and command is not :rewind { @time() == (old self).time() }

  // The clock runs only if the speed changes. Neither that nor a rewind ends a trip.
  claim command is :rewind or @unit.speed() != old @unit.speed() or @time() == (old self).time()
  claim trip_lasts(old @unit.trip(), @unit.trip()) or (old self).is_reset_by(command)

  // While paused, a write brings every caller just what it's owed, and a watch leaves nothing owed.
  claim if succeeds and command is :set(_, _) | :release(_) | :reset(_) | :rewind {
    if (old self).is_paused() or @is_paused() {
      (old self).is_paid_by(result.deliveries, @unit.values(), now)
    } else {
      result.deliveries.is_empty()
    }
  }

  claim if succeeds and @is_paused() and command is :watch(_, _) {
    every report: Report { not @owes(caller, report, @unit.values(), now) }
  }

  speed = @unit.speed()
  answer = @carry_out(command, caller, now)
  if @unit.speed() != speed {
    // The old speed held until now, and none of its time is left to run at the new one.
    @unit.run(@pace.take_due(speed, now))
    @pace.drop_backlog()
  }

  deliveries = if speed == 0 or @is_paused() { @reports_after(command, caller, now) } else { [] }
  Response { answer, deliveries }
}

// While paused, no report is left due between requests. So only those that this one could have made
// due are looked for, which for a new threshold are its caller's.
fn State.reports_after(
  edit self,
  command: Command,
  caller: net.Peer,
  now: MonotonicTime,
) -> List<Delivery> {
  claim identical(@unit, old @unit)

  match command {
    :set(_, _) | :release(_) | :reset(_) | :rewind => @take_reports(now)
    :watch(_, _) => {
      reports = @observe(caller, @unit.values(), now)
      if reports.is_empty() { [] } else { [Delivery { watcher: caller, reports }] }
    }
    :points | :read(_) | :overrides | :unwatch(_) | :why | :mark => []
  }
}

// Returns what follows "ok" in the reply.
fn State.carry_out(edit self, command: Command, caller: net.Peer, now: MonotonicTime) -> Text {
  // No request frees a trip's number, so a late copy of a reset can't clear a later trip.
  claim @unit.trip_count() == old @unit.trip_count()

  // Only a reset ends a trip. No request starts one, but a rewind can bring the marked one back.
  claim @unit.trip() == old @unit.trip()
    or (old self).is_reset_by(command)
    or (command is :rewind and old @unit.trip() is none and @is_in_marked_trip())

  claim if fails { identical(self, old self) }

  // A valid request is never refused.
  claim succeeds == (old self).allows(command, caller)

  // Asking, watching and marking leave the simulation alone, and only watching touches a watch.
  claim command is :set(_, _) | :release(_) | :reset(_) | :rewind or identical(@unit, old @unit)
  claim command is :watch(_, _) | :unwatch(_) or identical(@watchers, old @watchers)

  // A request changes no other caller's watches.
  claim every other: net.Peer {
    other == caller or identical(@watchers.get(other), (old @watchers).get(other))
  }

  // Reading a point and asking why answer with what the unit shows.
  claim if command is :read([point]) and succeeds {
    result == protocol.reading(point, @unit.value(point))
  }

  claim if command is :why and succeeds { result == protocol.explanation(@unit.effort()) }

  // A mark and a rewind answer with the marked time.
  claim if command is :mark | :rewind and succeeds {
    @marked is some(marked)
      and result == protocol.reading(points.clock, marked.value.value(points.clock))
  }

  // A watch, its end or a reset that's answered has taken effect.
  claim if command is :watch(point, threshold) and succeeds {
    @watch_on(caller, point) is some(kept)
      and kept.threshold == threshold
      and result == protocol.numbered_reading(kept.last)
  }

  claim if command is :unwatch(point) { @watch_on(caller, point) is none }
  claim if command is :reset(_) and succeeds { @unit.trip() is none }

  // A request changes no override but the one that it names, unless it's a rewind.
  claim @has_overrides_after(command, succeeds, before: old self)

  match command {
    :points => points.all.map(protocol.description).join(" ")
    :read(wanted) => wanted.map(point => protocol.reading(point, @unit.value(point))).join(" ")
    :set(point, value) => {
      @unit.overrides.set(point, value)
      ""
    }
    :release(point) => {
      @unit.overrides.release(point)
      ""
    }
    :overrides => points.all
      .filter_map(point => protocol.reading(point, try @unit.overrides.get(point)))
      .join(" ")
    :watch(point, threshold) => protocol.numbered_reading(@watch(caller, point, threshold, now))
    :unwatch(point) => {
      @unwatch(caller, point)
      ""
    }
    :why => protocol.explanation(@unit.effort())
    :reset(trip) => {
      @unit.reset(trip)
      ""
    }
    :mark => {
      @mark()
      protocol.reading(points.clock, @time())
    }
    :rewind => {
      @rewind()
      protocol.reading(points.clock, @time())
    }
  }
}

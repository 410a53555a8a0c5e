// Carries out every request but an advance.
part of state

// What follows "ok" in a reply, and the reports to send straight after it.
pub data Response { answer: Text, deliveries: List<Delivery> }

// Carries out a request, and whatever follows from it for the clock and the watches.
pub fn State.respond(
  edit self,
  command: Command,
  caller: net.Peer,
  now: MonotonicTime,
) -> Response {
  claim succeeds == (old self).allows(command, caller)
  claim if fails { identical(self, old self) }

  // The answer is the request's own, and nothing else changes an override or the mark.
  claim if succeeds {
    State.carry_out(_, command, caller, _) returned result.answer
  }

  claim @has_overrides_after(command, succeeds, before: old self)
  claim command is :mark or identical(@marked, old @marked)

  // A mark only remembers the building. A rewind goes back to it, where the clock is still paused.
  claim if command is :mark and succeeds {
    @has_only_marked(old self) and result.deliveries.is_empty()
  }

  claim if command is :rewind and succeeds { @is_back_at_mark() and @is_paused() }

  // While paused, no other request moves the clock, and nor does the one that starts it again.
  claim if (old self).is_paused() and command is not :rewind { @time() == (old self).time() }

  // The clock runs only if the speed changes. Neither that nor a rewind ends a trip.
  claim command is :rewind or @unit.speed() != old @unit.speed() or @time() == (old self).time()
  claim trip_lasts(old @unit.trip(), @unit.trip()) or (old self).is_reset_by(command)

  // While paused, a write brings every caller just what it's owed, and a watch leaves nothing owed.
  claim if succeeds and is_write(command) { @has_reported_write(result.deliveries, old self, now) }
  claim if succeeds and @is_paused() and command is :watch(_, _) { @owes_nothing(caller, now) }

  speed = @unit.speed()
  answer = @carry_out(command, caller, now)
  if @unit.speed() != speed {
    // The old speed held until now, and none of its time is left to run at the new one.
    @unit.run(@pace.take_due(speed, now))
    @pace.drop_backlog()
  }

  deliveries = if speed == 0 or @is_paused() { @reports_after(command, caller, now) } else { [] }
  Response { answer, deliveries }
}

// While paused, no report is left due between requests. So only those that this one could have made
// due are looked for, which for a new threshold are its caller's.
fn State.reports_after(
  edit self,
  command: Command,
  caller: net.Peer,
  now: MonotonicTime,
) -> List<Delivery> {
  claim identical(@unit, old @unit)

  match command {
    :set(_, _) | :release(_) | :reset(_) | :rewind => @take_reports(now)
    :watch(_, _) => {
      reports = @observe(caller, @unit.values(), now)
      if reports.is_empty() { [] } else { [Delivery { watcher: caller, reports }] }
    }
    :points | :read(_) | :overrides | :unwatch(_) | :why | :mark => []
  }
}

// Returns what follows "ok" in the reply.
fn State.carry_out(edit self, command: Command, caller: net.Peer, now: MonotonicTime) -> Text {
  // A valid request is never refused, and one that's refused changes nothing.
  claim succeeds == (old self).allows(command, caller)
  claim if fails { identical(self, old self) }

  // It does what it's asked and nothing else, and answers with what the state then shows.
  claim if succeeds { @bears_out(result, command, caller) }
  claim @has_overrides_after(command, succeeds, before: old self)
  claim @has_trip_after(command, before: old self)
  claim @has_left_the_rest(command, caller, before: old self)
  claim command is :rewind or @time() == (old self).time()

  match command {
    :points => points.all.map(protocol.description).join(" ")
    :read(wanted) => wanted.map(point => protocol.reading(point, @unit.value(point))).join(" ")
    :set(point, value) => {
      @unit.overrides.set(point, value)
      ""
    }
    :release(point) => {
      @unit.overrides.release(point)
      ""
    }
    :overrides => points.all
      .filter_map(point => protocol.reading(point, try @unit.overrides.get(point)))
      .join(" ")
    :watch(point, threshold) => protocol.numbered_reading(@watch(caller, point, threshold, now))
    :unwatch(point) => {
      @unwatch(caller, point)
      ""
    }
    :why => protocol.explanation(@unit.effort())
    :reset(trip) => {
      @unit.reset(trip)
      ""
    }
    :mark => {
      @mark()
      protocol.reading(points.clock, @time())
    }
    :rewind => {
      @rewind()
      protocol.reading(points.clock, @time())
    }
  }
}

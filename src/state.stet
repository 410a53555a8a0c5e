// The state that requests and the clock share. A change runs on a draft, so if it's refused or it
// panics, the state stays as it was.
import net
import shared_state { SharedState, Table, Visitor }
import ./pace { Pace, Speed }
import ./points { Point, Values }
import ./protocol { Advance, Command, Condition, Stop }
import ./refusal { Refusal }
import ./unit { Unit }
import ./watches { Report, Threshold, Watch, Watches }

const max_watchers = 1000
const max_advance = 86_400  // seconds

pub shared port Shared = SharedState<State>

pub type State {
  unit: Unit,
  pace: Pace,
  watchers: Table<net.Peer, Watches> = Table(),
  marked: Frozen<Unit>? = none,  // frozen, so that a draft doesn't copy it
}
  // Only a caller who has a watch takes a place among the watchers.
  claim every caller: net.Peer {
    if @watchers.get(caller) is some(watches) { not watches.is_empty() }
  }

  // The marked building is paused, so a rewind leaves the clock paused.
  claim if @marked is some(marked) { marked.value.speed() == 0 }

fn State.visit_tables(edit self, edit visitor: Visitor) { @watchers.visit(edit visitor) }

fn State.new(speed: Speed, now: MonotonicTime) -> State {
  State { unit: Unit.new(speed), pace: Pace.new(now) }
}

pub fn new(speed: Speed, now: MonotonicTime) -> SharedState<State> {
  shared_state.new(State.new(speed, now), State.visit_tables)
}

// What follows "ok" in a reply, and the reports to send straight after it.
pub data Response { answer: Text, deliveries: List<Delivery> }

// Carries out a request, and whatever follows from it for the clock and the watches.
pub fn State.respond(
  edit self,
  command: Command,
  caller: net.Peer,
  now: MonotonicTime,
) -> Response {
  claim succeeds == (old self).allows(command, caller)
  claim if fails { identical(self, old self) }

  // The answer is the request's own, and nothing else changes an override or the mark.
  claim if succeeds {
    State.carry_out(_, command, caller, _) returned result.answer
  }

  claim every point: Point {
    @unit.overrides.get(point) == match command {
      :set(named, value) if succeeds and named == point => value
      :release(named) if named == point => none
      :rewind if succeeds and old @marked is some(marked) => marked.value.overrides.get(point)
      else => (old @unit).overrides.get(point)
    }
  }

  claim command is :mark or identical(@marked, old @marked)

  // A mark remembers the building, and changes nothing else and reports nothing.
  claim if command is :mark and succeeds {
    @marked is some(marked)
      and identical(marked.value, old @unit)
      and identical(self, State { ..old self, marked: @marked })
      and result.deliveries.is_empty()
  }

  // A rewind goes back to the mark, where the clock is still paused.
  claim if command is :rewind and succeeds {
    @marked is some(marked) and @unit.is_back_at(marked.value) and @is_paused()
  }

  // While paused, no other request moves the clock, and nor does the one that starts it again.
  claim if (old self).is_paused() and command is not :rewind { @time() == (old self).time() }

  // The clock runs only if the speed changes. Neither that nor a rewind ends a trip.
  claim command is :rewind or @unit.speed() != old @unit.speed() or @time() == (old self).time()
  claim old @unit.trip() is none
    or @unit.trip() == old @unit.trip()
    or (command is :reset(number) and old @unit.trip() == number)

  // While paused, a write brings every caller just what it's owed, and a watch leaves nothing owed.
  claim if succeeds and command is :set(_, _) | :release(_) | :reset(_) | :rewind {
    if (old self).is_paused() or @is_paused() {
      (old self).is_paid_by(result.deliveries, @unit.values(), now)
    } else {
      result.deliveries.is_empty()
    }
  }

  claim if succeeds and @is_paused() and command is :watch(_, _) {
    every report: Report { not @owes(caller, report, @unit.values(), now) }
  }

  speed = @unit.speed()
  answer = @carry_out(command, caller, now)
  if @unit.speed() != speed {
    // The old speed held until now, and none of its time is left to run at the new one.
    @run(@pace.take_due(speed, now))
    @pace.drop_backlog()
  }

  deliveries = if speed == 0 or @is_paused() { @reports_after(command, caller, now) } else { [] }
  Response { answer, deliveries }
}

// While paused, no report is left due between requests. So only those that this one could have made
// due are looked for, which for a new threshold are its caller's.
fn State.reports_after(
  edit self,
  command: Command,
  caller: net.Peer,
  now: MonotonicTime,
) -> List<Delivery> {
  claim identical(@unit, old @unit)

  match command {
    :set(_, _) | :release(_) | :reset(_) | :rewind => @take_reports(now)
    :watch(_, _) => {
      reports = @observe(caller, @unit.values(), now)
      if reports.is_empty() { [] } else { [Delivery { watcher: caller, reports }] }
    }
    :points | :read(_) | :overrides | :unwatch(_) | :why | :mark => []
  }
}

spec fn State.allows(self, command: Command, caller: net.Peer) -> Bool {
  match command {
    :points | :read(_) | :overrides | :unwatch(_) | :why => true
    :set(point, value) => point.range() is some(range) and range.low <= value <= range.high
    :release(point) => point.range() is not none
    :watch(_, _) => @watchers.size() < 1000 or @watchers.has(caller)
    :reset(number) =>
      @unit.trip() is none or (@unit.trip() == number and @unit.value(:unit(:freeze_temp)) >= 70)
    :mark => @unit.value(:unit(:clock_speed)) == 0
    :rewind => @unit.value(:unit(:clock_speed)) == 0
      and @marked is some(marked)
      and (@unit.trip() is none or @unit.trip() == marked.value.trip())
  }
}

// Returns what follows "ok" in the reply.
fn State.carry_out(edit self, command: Command, caller: net.Peer, now: MonotonicTime) -> Text {
  // No request frees a trip's number, so a late copy of a reset can't clear a later trip.
  claim @unit.trip_count() == old @unit.trip_count()

  // Only a reset ends a trip. No request starts one, but a rewind can bring the marked one back.
  claim @unit.trip() == old @unit.trip()
    or (command is :reset(number) and old @unit.trip() == number)
    or (command is :rewind
      and old @unit.trip() is none
      and @marked is some(marked)
      and @unit.trip() == marked.value.trip())

  claim if fails { identical(self, old self) }

  // A valid request is never refused.
  claim succeeds == (old self).allows(command, caller)

  // Asking, watching and marking leave the simulation alone, and only watching touches a watch.
  claim command is :set(_, _) | :release(_) | :reset(_) | :rewind or identical(@unit, old @unit)
  claim command is :watch(_, _) | :unwatch(_) or identical(@watchers, old @watchers)

  // A request changes no other caller's watches.
  claim every other: net.Peer {
    other == caller or identical(@watchers.get(other), (old @watchers).get(other))
  }

  // Reading a point and asking why answer with what the unit shows.
  claim if command is :read([point]) and succeeds {
    result == protocol.reading(point, @unit.value(point))
  }

  claim if command is :why and succeeds { result == protocol.explanation(@unit.effort()) }

  // A mark and a rewind answer with the marked time.
  claim if command is :mark | :rewind and succeeds {
    @marked is some(marked)
      and result == protocol.reading(points.clock, marked.value.value(points.clock))
  }

  // A watch, its end or a reset that's answered has taken effect.
  claim if command is :watch(point, threshold) and succeeds {
    @watch_on(caller, point) is some(kept)
      and kept.threshold == threshold
      and result == protocol.numbered_reading(kept.last)
  }

  claim if command is :unwatch(point) { @watch_on(caller, point) is none }
  claim if command is :reset(_) and succeeds { @unit.trip() is none }

  // A request changes no override but the one that it names, unless it's a rewind.
  claim every point: Point {
    @unit.overrides.get(point) == match command {
      :set(named, value) if succeeds and named == point => value
      :release(named) if named == point => none
      :rewind if succeeds and old @marked is some(marked) => marked.value.overrides.get(point)
      else => (old @unit).overrides.get(point)
    }
  }

  match command {
    :points => points.all.map(protocol.description).join(" ")
    :read(wanted) => wanted.map(point => protocol.reading(point, @unit.value(point))).join(" ")
    :set(point, value) => {
      @unit.overrides.set(point, value)
      ""
    }
    :release(point) => {
      @unit.overrides.release(point)
      ""
    }
    :overrides => points.all
      .filter_map(point => protocol.reading(point, try @unit.overrides.get(point)))
      .join(" ")
    :watch(point, threshold) => protocol.numbered_reading(@watch(caller, point, threshold, now))
    :unwatch(point) => {
      @unwatch(caller, point)
      ""
    }
    :why => protocol.explanation(@unit.effort())
    :reset(trip) => {
      @unit.reset(trip)
      ""
    }
    :mark => {
      @mark()
      protocol.reading(points.clock, @time())
    }
    :rewind => {
      @rewind()
      protocol.reading(points.clock, @time())
    }
  }
}

// ## Time

fn State.time(self) -> Int { @unit.value(points.clock) }

fn State.is_paused(self) -> Bool { @unit.speed() == 0 }

// Brings the simulation up to the real time.
pub fn State.keep_time(edit self, now: MonotonicTime) {
  // While paused, waiting changes no reading and no watch.
  claim if (old self).is_paused() { identical(@unit, old @unit) }
  claim identical(@watchers, old @watchers)

  // Time ends no override, no trip and no mark.
  claim identical(@marked, old @marked)
  claim identical(@unit.overrides, old @unit.overrides)
  claim old @unit.trip() is none or @unit.trip() == old @unit.trip()

  @run(@pace.take_due(@unit.speed(), now))
}

fn State.run(edit self, seconds: Int) {
  // A freeze trip doesn't end with time.
  claim old @unit.trip() is none or @unit.trip() == old @unit.trip()

  @unit.run(seconds)
}

// ## Advancing

pub fn State.admit(self, advance: Advance) fails Refusal {
  claim if @unit.value(:unit(:clock_speed)) > 0 {
    fails Refusal.clock_running
  } else if advance.time - @time() > 86_400 {
    fails Refusal.too_far
  } else {
    succeeds
  }

  if not @is_paused() { fail :clock_running }
  if advance.time > @time() + max_advance { fail :too_far }
}

fn State.meets(self, condition: Condition) -> Bool {
  reading = @unit.value(condition.point)
  match condition.side {
    :above => reading > condition.value
    :below => reading < condition.value
  }
}

// The advance has an `until`, and its point reads strictly on that side of its value.
spec fn State.has_reached(self, advance: Advance) -> Bool {
  advance.until is some(until)
    and (@unit.value(until.point) - until.value).sign() == if until.side is :above { 1 } else { -1 }
}

pub type Progress = moved(List<Delivery>) | stopped(time: Int, Stop)

// Runs one second of an advance and checks the watches, unless the advance has to stop here. A
// second doesn't depend on which advance runs it, so a trial can be split anywhere.
pub fn State.advance(edit self, advance: Advance, is_busy: Bool, now: MonotonicTime) -> Progress {
  // It goes a second at a time, never past its time, and a stop changes nothing.
  claim match result {
    :moved(_) => @time() == (old self).time() + 1 and @time() <= advance.time and not is_busy
    :stopped(time, _) => time == @time() and identical(self, old self)
  }

  // It never leaves a second that meets its `until`, and gives the first reason that applies.
  claim (result is :stopped(_, :until)) == (old self).has_reached(advance)
  claim if result is :stopped(time, :time) { time >= advance.time }
  claim if result is :stopped(time, :busy) { time < advance.time and is_busy }

  // After each second, every caller is sent just what it's owed.
  claim if result is :moved(deliveries) { (old self).is_paid_by(deliveries, @unit.values(), now) }

  // It ends no mark, no trip and no override, so the clock stays paused.
  claim identical(@marked, old @marked)
  claim old @unit.trip() is none or @unit.trip() == old @unit.trip()
  claim identical(@unit.overrides, old @unit.overrides) and @unit.speed() == old @unit.speed()

  if advance.until is some(until) and @meets(until) { return :stopped(@time(), :until) }
  if @time() >= advance.time { return :stopped(@time(), :time) }
  if is_busy { return :stopped(@time(), :busy) }
  @run(1)
  :moved(@take_reports(now))
}

// A second in the building doesn't depend on the advance, the real time, the watches or the mark.
pub proof fn a_second_is_the_same_in_any_advance(
  one: State,
  other: State,
  advances: (Advance, Advance),
  times: (MonotonicTime, MonotonicTime),
) {
  require identical(one.unit, other.unit)
  claim if one.after(advances.0, times.0) is some(unit)
      and other.after(advances.1, times.1) is some(again) {
    identical(unit, again)
  }
}

// For that proof: the building after the advance's next second, unless it stops first.
fn State.after(self, advance: Advance, now: MonotonicTime) -> Unit? {
  var next = copy self
  if next.advance(advance, false, now) is :moved(_) { next.unit } else { none }
}

// ## The mark

fn State.mark(edit self) fails Refusal {
  if not @is_paused() { fail :clock_running }
  @marked = Frozen.of(@unit)
}

fn State.rewind(edit self) fails Refusal {
  if not @is_paused() { fail :clock_running }
  marked = @marked else fail :cannot_rewind
  @unit.rewind(marked.value)
}

// ## Watches

pub data Delivery { watcher: net.Peer, reports: List<Report> }

spec fn State.watch_on(self, caller: net.Peer, point: Point) -> Watch? {
  (try @watchers.get(caller)).on(point)
}

fn State.watch(
  edit self,
  caller: net.Peer,
  point: Point,
  threshold: Threshold,
  now: MonotonicTime,
) -> Report {
  // A new watch begins from the value that the caller would read, and a renewed one carries on.
  claim if succeeds {
    if (old self).watch_on(caller, point) is some(before) {
      result == before.last
    } else {
      result.value == (old @unit).value(point)
        and result.at == (old self).time()
        and result.number == 1
    }
  }

  claim if succeeds {
    @watch_on(caller, point) is some(kept) and kept.last == result and kept.threshold == threshold
  }

  if @watchers.size() >= max_watchers and not @watchers.has(caller) {
    fail Refusal.too_many_watchers
  }

  (value, at) = (@unit.value(point), @time())
  @watchers.get_or_insert(caller, Watches.new()).watch(point, value, at, threshold, now)
}

fn State.unwatch(edit self, caller: net.Peer, point: Point) {
  claim @watch_on(caller, point) is none
  claim every other: Point {
    other == point or @watch_on(caller, other) == (old self).watch_on(caller, other)
  }

  edit watches = @watchers.get_to_edit(caller) else return
  watches.unwatch(point)
  if watches.is_empty() { @watchers.remove(caller) }
}

spec fn State.owes(
  self,
  caller: net.Peer,
  report: Report,
  values: Values,
  now: MonotonicTime,
) -> Bool {
  @watchers.get(caller) is some(watches) and watches.owes(report, values, now)
}

spec fn is_sent(deliveries: [Delivery], caller: net.Peer, report: Report) -> Bool {
  any delivery in deliveries { delivery.watcher == caller and delivery.reports.has(report) }
}

// The deliveries hold just the reports that the callers' own watches owe them at these values.
spec fn State.is_paid_by(self, deliveries: [Delivery], values: Values, now: MonotonicTime) -> Bool {
  every caller: net.Peer {
    every report: Report {
      is_sent(deliveries, caller, report)
        == (@watchers.keys().has(caller) and @owes(caller, report, values, now))
    }
  }
}

// Returns the reports that are due, and forgets the callers who have no watches left.
pub fn State.take_reports(edit self, now: MonotonicTime) -> List<Delivery> {
  // Watching leaves the simulation and the mark alone.
  claim identical(@unit, old @unit) and identical(@marked, old @marked)

  // Each caller is sent just what its own watches owe it, going by the values that it would read.
  claim (old self).is_paid_by(result, (old @unit).values(), now)

  (values, watchers) = (@unit.values(), @watchers.keys())
  var deliveries = List<Delivery>()
  for at, watcher in watchers {
    invariant every caller: net.Peer {
      every report: Report {
        was_owed = (old self).owes(caller, report, values, now)
        is_done = watchers[..at].has(caller)
        is_sent(deliveries, caller, report) == (was_owed and is_done)
          and @owes(caller, report, values, now) == (was_owed and not is_done)
      }
    }

    reports = @observe(watcher, values, now)
    if not reports.is_empty() { deliveries.push(Delivery { watcher, reports }) }
  }

  deliveries
}

fn State.observe(edit self, watcher: net.Peer, values: Values, now: MonotonicTime) -> List<Report> {
  claim every report: Report {
    result.has(report) == (old self).owes(watcher, report, values, now)
  }

  claim every report: Report { not @owes(watcher, report, values, now) }
  claim every other: net.Peer {
    other == watcher or identical(@watchers.get(other), (old @watchers).get(other))
  }

  // A watch that hasn't lapsed goes on, and measures from its latest report.
  claim every point: Point {
    if (old self).watch_on(watcher, point) is some(before) and before.is_live(now) {
      @watch_on(watcher, point) is some(after) and (after == before or result.has(after.last))
    }
  }

  edit watches = @watchers.at_to_edit(watcher)
  reports = watches.observe(values, now)
  if watches.is_empty() { @watchers.remove(watcher) }
  reports
}

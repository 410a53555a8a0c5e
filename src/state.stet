// The state that requests and the clock share. A change runs on a draft, so if it's refused or it
// panics, the state stays as it was.
import net
import shared_state { SharedState, Table, Visitor }
import ./points { Point }
import ./protocol { Command }
import ./refusal { Refusal }
import ./unit { Unit }
import ./watches { Report, Threshold, Watches }

const max_watchers = 1000

pub shared port Shared = SharedState<State>

pub type State { unit: Unit = Unit.new(), watchers: Table<net.Peer, Watches> = Table() }

fn State.visit_tables(edit self, edit visitor: Visitor) { @watchers.visit(edit visitor) }

pub fn new() -> SharedState<State> { shared_state.new(State {}, State.visit_tables) }

spec fn State.allows(self, command: Command, caller: net.Peer) -> Bool {
  match command {
    :points | :read(_) | :overrides | :unwatch(_) | :why => true
    :set(point, value) => point.range() is some(range) and range.low <= value <= range.high
    :release(point) => point.range() is not none
    :watch(_, _) => @watchers.size() < 1000 or @watchers.has(caller)
    :reset(number) =>
      @unit.trip() is none or (@unit.trip() == number and @unit.value(:unit(:freeze_temp)) >= 70)
  }
}

// Returns what follows "ok" in the reply.
pub fn State.carry_out(edit self, command: Command, caller: net.Peer, now: MonotonicTime) -> Text {
  // No other request ends a freeze trip, or starts one.
  claim @unit.trip() == old @unit.trip()
    or (command is :reset(number) and old @unit.trip() == number)

  claim if fails { identical(self, old self) }

  // A valid request is never refused.
  claim succeeds == (old self).allows(command, caller)

  // Asking and watching leave the simulation alone, and no other request touches a watch.
  claim command is :set(_, _) | :release(_) | :reset(_) or identical(@unit, old @unit)
  claim command is :watch(_, _) | :unwatch(_) or identical(@watchers, old @watchers)

  // A request changes no override but the one that it names.
  claim every point: Point {
    @unit.overrides.get(point) == match command {
      :set(named, value) if succeeds and named == point => value
      :release(named) if named == point => none
      else => (old @unit).overrides.get(point)
    }
  }

  match command {
    :points => points.all.map(protocol.description).join(" ")
    :read(wanted) => wanted.map(point => protocol.reading(point, @unit.value(point))).join(" ")
    :set(point, value) => {
      @unit.overrides.set(point, value)
      ""
    }
    :release(point) => {
      @unit.overrides.release(point)
      ""
    }
    :overrides => points.all
      .filter_map(point => protocol.reading(point, try @unit.overrides.get(point)))
      .join(" ")
    :watch(point, threshold) => protocol.numbered_reading(@watch(caller, point, threshold, now))
    :unwatch(point) => {
      @watchers.get_to_edit(caller)?.unwatch(point)
      ""
    }
    :why => protocol.explanation(@unit.effort())
    :reset(trip) => {
      @unit.reset(trip)
      ""
    }
  }
}

pub fn State.run(edit self, seconds: Int) {
  // A freeze trip doesn't end with time.
  claim old @unit.trip() is none or @unit.trip() == old @unit.trip()

  @unit.run(seconds)
}

// ## Watches

pub data Delivery { watcher: net.Peer, reports: List<Report> }

fn State.watch(
  edit self,
  caller: net.Peer,
  point: Point,
  threshold: Threshold,
  now: MonotonicTime,
) -> Report {
  if @watchers.size() >= max_watchers and not @watchers.has(caller) {
    fail Refusal.too_many_watchers
  }

  value = @unit.value(point)
  @watchers.get_or_insert(caller, Watches.new()).watch(point, value, threshold, now)
}

// Returns the reports that are due, and forgets the callers who have no watches left.
pub fn State.take_reports(edit self, now: MonotonicTime) -> List<Delivery> {
  // Watching leaves the simulation alone.
  claim identical(@unit, old @unit)

  values = Map.of(points.all, point => (point, @unit.value(point)))
  var deliveries = List<Delivery>()
  for watcher in @watchers.keys() {
    edit watches = @watchers.at_to_edit(watcher)
    reports = watches.observe(values, now)
    if not reports.is_empty() { deliveries.push(Delivery { watcher, reports }) }
    if watches.is_empty() { @watchers.remove(watcher) }
  }

  deliveries
}

// The state that requests and the clock share. A change runs on a draft, so if it's refused or it
// panics, the state stays as it was.
part state_requests, state_clock, state_watchers, state_rules

import net
import shared_state { SharedState, Table, Visitor }
import ./equipment { trip_lasts }
import ./pace { Pace, Speed }
import ./points { Point, Values }
import ./protocol { Advance, Command, Condition, Stop }
import ./refusal { Refusal }
import ./unit { Unit }
import ./watches { Report, Threshold, Watch, Watches }

pub shared port Shared = SharedState<State>

pub type State {
  unit: Unit,
  pace: Pace,
  watchers: Table<net.Peer, Watches> = Table(),
  marked: Frozen<Unit>? = none,  // frozen, so that a draft doesn't copy it
}
  // Only a caller who has a watch takes a place among the watchers.
  claim every caller: net.Peer {
    if @watchers.get(caller) is some(watches) { not watches.is_empty() }
  }

  // The marked building is paused, so a rewind leaves the clock paused.
  claim if @marked is some(marked) { marked.value.speed() == 0 }

  // Nothing but a request ends a trip. The two that are left out here claim which request may.
  claim every method except [respond, carry_out] { trip_lasts(old @unit.trip(), @unit.trip()) }

fn State.visit_tables(edit self, edit visitor: Visitor) { @watchers.visit(edit visitor) }

fn State.new(speed: Speed, now: MonotonicTime) -> State {
  State { unit: Unit.new(speed), pace: Pace.new(now) }
}

pub fn new(speed: Speed, now: MonotonicTime) -> SharedState<State> {
  shared_state.new(State.new(speed, now), State.visit_tables)
}

fn State.time(self) -> Int { @unit.value(points.clock) }

fn State.is_paused(self) -> Bool { @unit.speed() == 0 }

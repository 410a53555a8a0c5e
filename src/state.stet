// The state that requests and the clock share. A change runs on a draft, so if it's refused or it
// panics, the state stays as it was.
import shared_state { SharedState }
import ./points
import ./protocol { Command }
import ./unit { Unit }

pub shared port Shared = SharedState<State>

pub type State { unit: Unit = Unit.new() }

pub fn new() -> SharedState<State> { shared_state.new(State {}) }

// Returns what follows "ok" in the reply.
pub fn State.carry_out(edit self, command: Command) -> Text {
  // No other request ends a freeze trip, or starts one.
  claim @unit.trip() == old @unit.trip()
    or (command is :reset(number) and old @unit.trip() == number)

  match command {
    :points => points.all.map(protocol.description).join(" ")
    :read(wanted) => wanted.map(point => protocol.reading(point, @unit.value(point))).join(" ")
    :set(point, value) => {
      @unit.overrides.set(point, value)
      ""
    }
    :release(point) => {
      @unit.overrides.release(point)
      ""
    }
    :overrides => points.all
      .filter_map(point => protocol.reading(point, try @unit.overrides.get(point)))
      .join(" ")
    :reset(trip) => {
      @unit.reset(trip)
      ""
    }
  }
}

pub fn State.run(edit self, seconds: Int) {
  // Nor does a trip end with time.
  claim old @unit.trip() is none or @unit.trip() == old @unit.trip()

  @unit.run(seconds)
}

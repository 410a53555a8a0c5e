// The state that requests and the clock share. A change runs on a draft, so if it's refused or it
// panics, the state stays as it was.
import shared_state { SharedState }
import ./points
import ./protocol { Command }
import ./unit { Unit }

pub shared port Shared = SharedState<State>

pub type State { unit: Unit = Unit.new() }

pub fn new() -> SharedState<State> { shared_state.new(State {}) }

// Returns what follows "ok" in the reply.
pub fn State.carry_out(edit self, command: Command) -> Text {
  match command {
    :points => points.all.map(protocol.description).join(" ")
    :read(wanted) => wanted.map(point => protocol.reading(point, @unit.value(point))).join(" ")
    :set(point, value) => {
      @unit.overrides.set(point, value)
      ""
    }
    :release(point) => {
      @unit.overrides.release(point)
      ""
    }
    :overrides => points.all
      .filter_map(point => protocol.reading(point, try @unit.overrides.get(point)))
      .join(" ")
  }
}

pub fn State.run(edit self, seconds: Int) { @unit.run(seconds) }

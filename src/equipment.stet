// The fan, dampers and valves, and the two interlocks that no command can get around.
import ./building { PerRoom, room_count }
import ./measures { Percent, Temperature }
import ./refusal { Refusal }

// In percentage points each second.
const fan_rate = 2
const actuator_rate = 1

// The freeze sensor trips at the first of these, and can't be reset below the second.
const trip_temperature = 30
const reset_temperature = 70

// The fan's speed, and how far each damper and valve is open.
pub data Positions {
  fan: Percent = 0,
  outdoor_damper: Percent = 0,  // The return damper is linked to it, and opens as it shuts.
  heating_valve: Percent = 0,
  cooling_valve: Percent = 0,
  room_dampers: PerRoom<Percent> = [0; room_count],
  reheat_valves: PerRoom<Percent> = [0; room_count],
}

// Freeze trips are numbered from 1. A reset names its trip, so that a late copy of one can't clear
// the next.
pub type Equipment {
  pub readonly positions: Positions = Positions {},
  pub readonly trip: Int? = none,
  pub readonly trip_count: Size = 0,
}
  // The fan never runs against fully closed dampers.
  claim @positions.fan == 0 or any damper in @positions.room_dampers { damper > 0 }

  // During a trip, no air moves, none comes in from outdoors, and the coils are kept warm.
  claim if @trip is not none {
    @positions.fan == 0
      and @positions.outdoor_damper == 0
      and @positions.heating_valve == 100
      and @positions.cooling_valve == 0
  }

  // A new trip has the next number, which is never 0 and never comes round again. A rewind can
  // bring an old trip back, but makes no new one.
  claim if @trip is some(number) { 0 < number <= @trip_count }
  claim every method except [rewind] {
    if old @trip is none and @trip is some(number) {
      number == old @trip_count + 1 and @trip_count == number
    } else {
      @trip_count == old @trip_count
    }
  }

  // Only a reset ends a trip.
  claim every method except [reset] { trip_lasts(old @trip, @trip) }

// If there was a trip before, the same one stands after.
pub spec fn trip_lasts(before: Int?, after: Int?) -> Bool { before is none or after == before }

pub fn Equipment.new() -> Equipment { Equipment {} }

// Moves everything one second's travel toward `wanted`.
pub fn Equipment.move_toward(edit self, wanted: Positions) {
  // The interlocks only stop the fan when they have to.
  claim if wanted.fan > 0
      and @trip is none
      and any damper in @positions.room_dampers { damper > 0 } {
    @positions.fan > 0
  }

  now = @positions
  room_dampers = all_toward(now.room_dampers, wanted.room_dampers)
  has_outlet = room_dampers.any(damper => damper > 0)
  moved = Positions {
    fan: if has_outlet { toward(now.fan, wanted.fan, fan_rate) } else { 0 },
    outdoor_damper: toward(now.outdoor_damper, wanted.outdoor_damper),
    heating_valve: toward(now.heating_valve, wanted.heating_valve),
    cooling_valve: toward(now.cooling_valve, wanted.cooling_valve),
    room_dampers,
    reheat_valves: all_toward(now.reheat_valves, wanted.reheat_valves),
  }

  @positions = if @trip is none { moved } else { protected(moved) }
}

pub fn Equipment.sense_freezing(edit self, freeze_temp: Temperature) {
  claim (@trip is not none) == (old @trip is not none or freeze_temp <= 30)

  if @trip is not none or freeze_temp > trip_temperature { return }
  @trip_count += 1
  @trip = @trip_count
  @positions = protected(@positions)
}

// With no trip this does nothing, so a caller whose reply was lost can ask again.
pub fn Equipment.reset(edit self, trip: Int, freeze_temp: Temperature) fails Refusal {
  claim succeeds == (old @trip is none or (old @trip == trip and freeze_temp >= 70))
  claim if succeeds { @trip is none } else { identical(self, old self) }

  current = @trip else return
  if trip != current { fail :wrong_trip }
  if freeze_temp < reset_temperature { fail :still_cold }
  @trip = none
}

// Goes back to an earlier copy of itself, unless that would end a trip. The trips since then keep
// their numbers, so that a late copy of one's reset still can't clear the next.
pub fn Equipment.rewind(edit self, marked: Equipment) fails Refusal {
  require marked.trip_count <= @trip_count
  claim succeeds == trip_lasts(old @trip, marked.trip)
  claim if succeeds {
    @positions == marked.positions and @trip == marked.trip and @trip_count == old @trip_count
  } else {
    identical(self, old self)
  }

  if @trip is not none and @trip != marked.trip { fail :cannot_rewind }
  self = Equipment { ..marked, trip_count: @trip_count }
}

// Springs take the equipment to these positions at once.
fn protected(positions: Positions) -> Positions {
  Positions { ..positions, fan: 0, outdoor_damper: 0, heating_valve: 100, cooling_valve: 0 }
}

fn toward(now: Percent, wanted: Percent, rate: Percent = actuator_rate) -> Percent {
  if wanted > now { min(now + rate, wanted) } else { max(now - rate, wanted) }
}

fn all_toward(now: PerRoom<Percent>, wanted: PerRoom<Percent>) -> PerRoom<Percent> {
  building.per_room(room => toward(now[Int(room)], wanted[Int(room)]))
}

// The fan, dampers and valves, and the interlock that no command can get around.
import ./building { PerRoom, room_count }
import ./measures { Percent }

// In percentage points each second.
const fan_rate = 2
const actuator_rate = 1

// The fan's speed, and how far each damper and valve is open.
pub data Positions {
  fan: Percent = 0,
  outdoor_damper: Percent = 0,  // The return damper is linked to it, and opens as it shuts.
  heating_valve: Percent = 0,
  cooling_valve: Percent = 0,
  room_dampers: PerRoom<Percent> = [0; room_count],
  reheat_valves: PerRoom<Percent> = [0; room_count],
}

pub type Equipment { pub readonly positions: Positions = Positions {} }
  // The fan never runs against fully closed dampers.
  claim @positions.fan == 0 or any damper in @positions.room_dampers { damper > 0 }

pub fn Equipment.new() -> Equipment { Equipment {} }

// Moves everything one second's travel toward `wanted`.
pub fn Equipment.move_toward(edit self, wanted: Positions) {
  // The interlock only stops the fan when it has to.
  claim if wanted.fan > 0 and any damper in @positions.room_dampers { damper > 0 } {
    @positions.fan > 0
  }

  now = @positions
  room_dampers = all_toward(now.room_dampers, wanted.room_dampers)
  has_outlet = room_dampers.any(damper => damper > 0)
  @positions = Positions {
    fan: if has_outlet { toward(now.fan, wanted.fan, fan_rate) } else { 0 },
    outdoor_damper: toward(now.outdoor_damper, wanted.outdoor_damper),
    heating_valve: toward(now.heating_valve, wanted.heating_valve),
    cooling_valve: toward(now.cooling_valve, wanted.cooling_valve),
    room_dampers,
    reheat_valves: all_toward(now.reheat_valves, wanted.reheat_valves),
  }
}

fn toward(now: Percent, wanted: Percent, rate: Percent = actuator_rate) -> Percent {
  if wanted > now { min(now + rate, wanted) } else { max(now - rate, wanted) }
}

fn all_toward(now: PerRoom<Percent>, wanted: PerRoom<Percent>) -> PerRoom<Percent> {
  building.per_room(room => toward(now[Int(room)], wanted[Int(room)]))
}

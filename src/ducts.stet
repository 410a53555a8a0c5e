// Divides the fan's air among the rooms.
//
// The rooms' ducts are in parallel, so they all have the same pressure across them. Each passes
// its conductance times the square root of that pressure. The fan gives less pressure the more air
// it moves, which is why one room's gain is another's loss.
part ducts_rules

import ./building { PerRoom, Room }
import ./measures { Percent }

// The fan's curve at full speed. It can't give every room its design flow at once.
const shutoff_pressure = 750.0  // Pa, with no flow
const free_flow = 1500.0        // L/s, with no resistance

const design_pressure = 250.0  // Pa, at which an open duct passes its room's design flow
const damper_authority = 0.7   // how much of an open duct's resistance is in its damper

// Only proofs use this. `conductance` claims at most 100 for each of the five rooms, and the extra
// 1 allows for rounding in their sum.
const total_conductance_bound = 501.0

pub data Airflow {
  pressure: F64,        // Pa
  rooms: PerRoom<F64>,  // L/s
}

pub fn Airflow.total(self) -> F64 { @rooms.sum() }

pub fn divide(fan: Percent, dampers: PerRoom<Percent>) -> Airflow {
  // A room gets air exactly when the fan runs and its damper is open.
  claim every room: Room {
    flow = result.rooms[Int(room)]
    if fan > 0 and dampers[Int(room)] > 0 { flow > 0.0 } else { flow == 0.0 }
  }

  conductances = conductances_at(dampers)
  prove 0.0 <= conductances.sum() <= total_conductance_bound
  pressure = pressure_at(fan, conductances.sum())
  Airflow { pressure, rooms: building.per_room(room => conductances[Int(room)] * pressure.sqrt()) }
}

// This is where the fan's curve meets the ducts':
//   pressure = shutoff_pressure * (speed² - (flow / free_flow)²)
//   flow = total conductance * √pressure
fn pressure_at(fan: Percent, total: F64) -> F64 {
  claim if 0.0 <= total <= total_conductance_bound {
    if fan == 0 { result == 0.0 } else { 1e-4 <= result <= 1000.0 }
  }

  // The more the ducts conduct, the further the pressure droops below what the fan could give.
  droop = shutoff_pressure * (total / free_flow).powi(2)
  shutoff_pressure * measures.fraction(fan).powi(2) / (1.0 + droop)
}

fn conductances_at(dampers: PerRoom<Percent>) -> PerRoom<F64> {
  claim every room: Room {
    identical(result[Int(room)], conductance(room, dampers[Int(room)]))
  }

  building.per_room(room => conductance(room, dampers[Int(room)]))
}

fn conductance(room: Room, damper: Percent) -> F64 {
  claim if damper == 0 { result == 0.0 } else { 0.01 <= result <= 100.0 }

  opening = measures.fraction(damper)
  share = opening / (damper_authority + (1.0 - damper_authority) * opening * opening).sqrt()
  share * room.design_flow / design_pressure.sqrt()
}

// Divides the fan's air among the rooms.
//
// The rooms' ducts are in parallel, so they all have the same pressure across them. Each passes
// its conductance times the square root of that pressure. The fan gives less pressure the more air
// it moves, which is why one room's gain is another's loss.
import ./building { PerRoom, Room }
import ./measures { Percent }

// The fan's curve at full speed. It can't give every room its design flow at once.
const shutoff_pressure = 750.0  // Pa, with no flow
const free_flow = 1500.0        // L/s, with no resistance

const design_pressure = 250.0  // Pa, at which an open duct passes its room's design flow
const damper_authority = 0.7   // how much of an open duct's resistance is in its damper

pub data Airflow {
  pressure: F64,        // Pa
  rooms: PerRoom<F64>,  // L/s
}

pub fn Airflow.total(self) -> F64 { @rooms.sum() }

pub fn divide(fan: Percent, dampers: PerRoom<Percent>) -> Airflow {
  conductances = building.per_room(room => conductance(room, dampers[Int(room)]))

  // This is where the fan's curve meets the ducts':
  //   pressure = shutoff_pressure * (speed² - (flow / free_flow)²)
  //   flow = total conductance * √pressure
  slack = shutoff_pressure * (conductances.sum() / free_flow).powi(2)
  pressure = shutoff_pressure * measures.fraction(fan).powi(2) / (1.0 + slack)
  Airflow { pressure, rooms: building.per_room(room => conductances[Int(room)] * pressure.sqrt()) }
}

fn conductance(room: Room, damper: Percent) -> F64 {
  opening = measures.fraction(damper)
  share = opening / (damper_authority + (1.0 - damper_authority) * opening * opening).sqrt()
  share * room.design_flow / design_pressure.sqrt()
}

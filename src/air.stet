// Air, and what mixing and coils do to it on its way through the unit.
import ./building { PerRoom }
import ./ducts { Airflow }
import ./equipment { Positions }
import ./measures { Percent }

pub const heat_per_liter = 1.2  // J/K, so 1 L/s of air carries 1.2 W/K
pub const outdoor_co2 = 420.0

pub data Air {
  temperature: F64,  // °C
  co2: F64,          // parts per million, the measure of how stale it is
}

pub data Coil {
  water: F64,   // °C
  rating: F64,  // W/K
}

pub const hot_water = 45.0

// The heating coil is sized for mixed air, and can't cope with a full flow of winter air.
const heating_coil = Coil { water: hot_water, rating: 300.0 }
const cooling_coil = Coil { water: 6.0, rating: 4500.0 }

// A coil brings air part of the way to its water's temperature, and less so the more air it has.
pub fn Coil.pass(self, air: Air, valve: Percent, flow: F64) -> Air {
  effect = measures.fraction(valve) * @rating / (@rating + flow * heat_per_liter)
  Air { ..air, temperature: air.temperature + effect * (@water - air.temperature) }
}

// The air at each stage of the unit, in order.
pub data Stages { returning: Air, mixed: Air, heated: Air, supply: Air }

pub fn through_unit(
  rooms: PerRoom<Air>,
  outdoor: Air,
  positions: Positions,
  airflow: Airflow,
) -> Stages {
  returning = blend(rooms, return_shares(positions, airflow))

  fresh = measures.fraction(positions.outdoor_damper)
  mixed = blend([outdoor, returning], [fresh, 1.0 - fresh])
  heated = heat(mixed, positions, airflow)
  Stages { returning, mixed, heated, supply: cool(heated, positions, airflow) }
}

pub fn heat(air: Air, positions: Positions, airflow: Airflow) -> Air {
  heating_coil.pass(air, positions.heating_valve, airflow.total())
}

pub fn cool(air: Air, positions: Positions, airflow: Airflow) -> Air {
  cooling_coil.pass(air, positions.cooling_valve, airflow.total())
}

// How much of each room's air is in the return duct. With no flow, it holds a little from each room
// whose damper is open, or from all of them if none is.
pub fn return_shares(positions: Positions, airflow: Airflow) -> PerRoom<F64> {
  if airflow.total() > 0.0 { return airflow.rooms }
  dampers = positions.room_dampers
  is_all_shut = dampers.all(damper => damper == 0)
  building.per_room(room => if dampers[Int(room)] > 0 or is_all_shut { 1.0 } else { 0.0 })
}

fn blend(parts: [Air], amounts: [F64]) -> Air {
  total = amounts.sum()
  var blended = Air { temperature: 0.0, co2: 0.0 }
  for at, part in parts {
    blended.temperature += part.temperature * amounts[at] / total
    blended.co2 += part.co2 * amounts[at] / total
  }

  blended
}

expect blend(
  [Air { temperature: 10.0, co2: 400.0 }, Air { temperature: 22.0, co2: 800.0 }],
  [1.0, 3.0],
) == Air { temperature: 19.0, co2: 700.0 }

// At 250 L/s the air carries as much heat as the coil is rated for, so it gets halfway.
expect heating_coil.pass(Air { temperature: 5.0, co2: 500.0 }, 100, 250.0)
  == Air { temperature: 25.0, co2: 500.0 }

// How one room warms, cools and goes stale.
import ./air { Air, Coil, heat_per_liter }
import ./building { Room }
import ./measures { Percent }

// These are for each cubic meter of room.
const air_heat_capacity = 6000.0          // J/K, with the furniture
const structure_heat_capacity = 30_000.0  // J/K
const structure_coupling = 2.5            // W/K
const leakage = 0.05                      // L/s of outdoor air, through cracks

// A person gives off 98 W in a room at 22 °C, and less in a hotter one.
const skin_temperature = 36.0
const skin_coupling = 7.0   // W/K
const exhaled_co2 = 5000.0  // microliters a second

const reheat_rating = 2.5  // W/K for each L/s of design flow

// The floor and walls store heat, so a room drifts back after a short burst of heating or cooling.
pub data Space { air: Air = Air { temperature: 22.0, co2: 500.0 }, structure: F64 = 22.0 }

// Everything that acts on a room.
pub data Influences {
  outdoor: Air,
  sun: F64,  // W
  people: Int,
  supply: Air,
  flow: F64,  // L/s
  reheat_valve: Percent,
}

// Moves on by one second.
pub fn Space.step(edit self, room: Room, influences: Influences) {
  Influences { outdoor, sun, people, supply, flow, reheat_valve } = influences
  reheat_coil = Coil { water: air.hot_water, rating: reheat_rating * room.design_flow }
  delivered = reheat_coil.pass(supply, reheat_valve, flow)
  Air { temperature, co2 } = @air

  from_structure = structure_coupling * room.volume * (@structure - temperature)
  watts = room.appliances
    + sun
    + from_structure
    + F64(people) * skin_coupling * (skin_temperature - temperature)
    + room.heat_loss * (outdoor.temperature - temperature)
    + flow * heat_per_liter * (delivered.temperature - temperature)

  microliters = F64(people) * exhaled_co2
    + leakage * room.volume * (outdoor.co2 - co2)
    + flow * (delivered.co2 - co2)

  @air.temperature += watts / (air_heat_capacity * room.volume)
  @air.co2 += microliters / (1000.0 * room.volume)
  @structure -= from_structure / (structure_heat_capacity * room.volume)
}

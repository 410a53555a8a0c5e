// Works out how much one room asks of the unit.
import ./air { Air }
import ./measures { Percent, Temperature }

const gain = 30.0            // percent for each degree from the target
const integral_time = 900.0  // seconds, for a steady error to double the response
const co2_band = 300.0       // ppm below the limit, where a room starts to ask for fresh air

pub data Targets { temperature: Temperature = 220, co2_limit: Int = 1000 }

pub data Demand { cooling: Percent = 0, heating: Percent = 0, fresh_air: Percent = 0 }

pub fn Demand.level(self) -> Percent { max(max(@cooling, @heating), @fresh_air) }

pub type Need = cooling | heating | fresh_air

pub fn Demand.of(self, need: Need) -> Percent {
  match need {
    :cooling => @cooling
    :heating => @heating
    :fresh_air => @fresh_air
  }
}

// A proportional-integral loop, whose output runs from -100 for full heating to 100 for full
// cooling.
pub type Thermostat { integral: F64 = 0.0 }

pub fn Thermostat.new() -> Thermostat { Thermostat {} }

// The air reads as much CO₂ as its limit, or more. A million ppm would be nothing but CO₂.
spec fn is_at_limit(air: Air, limit: Int) -> Bool {
  1 <= limit <= 1_000_000 and F64(limit) - 1.0 <= air.co2 <= 1e6
}

pub fn Thermostat.demand(self, air: Air, targets: Targets) -> Demand {
  claim if is_at_limit(air, targets.co2_limit) { result.fresh_air == 100 }

  output = proportional(air, targets) + @integral
  staleness = 100.0 * (1.0 - (F64(targets.co2_limit) - air.co2) / co2_band)
  Demand { cooling: saturate(output), heating: saturate(-output), fresh_air: saturate(staleness) }
}

// Moves on by one second. The integral stands still while the output is at its limit, or a room
// that has been starved of air would overshoot for hours afterward.
pub fn Thermostat.step(edit self, air: Air, targets: Targets) {
  push = proportional(air, targets)
  if (push + @integral).abs() < 100.0 { @integral += push / integral_time }
}

fn proportional(air: Air, targets: Targets) -> F64 {
  gain * (air.temperature - measures.celsius(targets.temperature))
}

fn saturate(output: F64) -> Percent {
  claim if 99.6 <= output <= 1e9 { result == 100 }

  output.round().to_int_clamped(0, 100)
}

expect Thermostat.new().demand(Air { temperature: 23.0, co2: 700.0 }, Targets {})
  == Demand { cooling: 30 }

expect Thermostat.new().demand(Air { temperature: 12.0, co2: 850.0 }, Targets {})
  == Demand { heating: 100, fresh_air: 50 }

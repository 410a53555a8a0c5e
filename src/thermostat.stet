// Works out how much one room asks of the unit.
import ./air { Air }
import ./measures { Percent, Temperature }

const gain = 30.0            // percent for each degree from the target
const integral_time = 900.0  // seconds, for a steady error to double the response
const co2_band = 300.0       // ppm below the limit, where a room starts to ask for fresh air

// This many degrees from its target, a room's reading rounds to half a degree.
const fade_band = 0.45

// A demand stays put within a band this many percent wide, or a room that needs something between
// two whole numbers would flick between them. A tenth of a degree is worth 3, so a new target is
// still answered at once.
const demand_band = 2.0

// Seconds for the integral to lose two thirds of what the fade holds back. If it went at once, a
// room that still needs most of it would overshoot.
const unwind_time = 300.0

pub data Targets { temperature: Temperature = 220, co2_limit: Int = 1000 }

pub data Demand { cooling: Percent = 0, heating: Percent = 0, fresh_air: Percent = 0 }

pub fn Demand.level(self) -> Percent { max(max(@cooling, @heating), @fresh_air) }

pub type Need = cooling | heating | fresh_air

pub fn Demand.of(self, need: Need) -> Percent {
  match need {
    :cooling => @cooling
    :heating => @heating
    :fresh_air => @fresh_air
  }
}

// A proportional-integral loop, whose output runs from -100 for full heating to 100 for full
// cooling.
pub type Thermostat { integral: F64 = 0.0, asked: Demand = Demand {} }

pub fn Thermostat.new() -> Thermostat { Thermostat {} }

// The air reads as much CO₂ as its limit, or more. A million ppm would be nothing but CO₂.
spec fn is_at_limit(air: Air, limit: Int) -> Bool {
  1 <= limit <= 1_000_000 and F64(limit) - 1.0 <= air.co2 <= 1e6
}

pub fn Thermostat.demand(self, air: Air, targets: Targets) -> Demand {
  claim if is_at_limit(air, targets.co2_limit) { result.fresh_air == 100 }
  claim if measures.thermometer(air.temperature) returns reading {
    (reading - targets.temperature > -5 or result.cooling == 0)
      and (reading - targets.temperature < 5 or result.heating == 0)
  }

  error = degrees_above_target(air, targets)
  output = gain * error + @integral
  staleness = 100.0 * (1.0 - (F64(targets.co2_limit) - air.co2) / co2_band)

  // The band never takes a demand past the fade, nor keeps a stale room short of fresh air.
  Demand {
    cooling: hold(@asked.cooling, most: faded(output + demand_band / 2.0, error)),
    heating: hold(@asked.heating, most: -faded(output - demand_band / 2.0, error)),
    fresh_air: hold(@asked.fresh_air, most: staleness + demand_band),
  }
}

// Moves on by one second. The integral stands still while the output is at its limit, or a room
// that has been starved of air would overshoot for hours afterward. It unwinds while the output is
// faded, or a room would linger half a degree from its target.
pub fn Thermostat.step(edit self, air: Air, targets: Targets) {
  error = degrees_above_target(air, targets)
  output = gain * error + @integral
  if output.abs() < 100.0 { @integral += gain * error / integral_time }
  @integral -= (output - faded(output, error)) / unwind_time
  @asked = @demand(air, targets)
}

fn degrees_above_target(air: Air, targets: Targets) -> F64 {
  // A room that reads half a degree from its target is at least 0.45 from it, since a reading is
  // rounded to a tenth. 0.449 leaves a margin for the rounding of floats.
  claim if measures.thermometer(air.temperature) returns reading {
    (reading - targets.temperature > -5 or result <= -0.449)
      and (reading - targets.temperature < 5 or result >= 0.449)
  }

  error = air.temperature - measures.celsius(targets.temperature)
  spec target = targets.temperature

  // The claim compares whole tenths, and `error` is a float. The prover needs the same comparison
  // in floats to get from one to the other.
  prove if measures.thermometer(air.temperature) returns reading {
    (reading - target > -5 or F64(reading) <= F64(target) - 5.0)
      and (reading - target < 5 or F64(reading) >= F64(target) + 5.0)
  }

  error
}

// The most cooling that a room may ask for falls from all of it at its target to none at
// `fade_band` below, and so does heating above. A sudden cutoff would make it flick on and off.
fn faded(output: F64, error: F64) -> F64 {
  // At the 0.449 that `degrees_above_target` promises, the fade leaves 0.22 percent, which is under
  // the 0.4 that `saturate` takes to 0. Written with `not`, these hold of a NaN too.
  claim if error <= -0.449 { not (result >= 0.4) }
  claim if error >= 0.449 { not (result <= -0.4) }

  most_cooling = max(100.0 * (1.0 + error / fade_band), 0.0)
  most_heating = max(100.0 * (1.0 - error / fade_band), 0.0)
  min(max(output, -most_heating), most_cooling)
}

// Moves a demand no further than it takes to be from `most - demand_band` to `most`.
fn hold(asked: Percent, most: F64) -> Percent {
  min(max(asked, saturate(most - demand_band)), saturate(most))
}

fn saturate(output: F64) -> Percent {
  // Rounding goes to 100 from 99.5 and to 0 below 0.5, and these keep a tenth clear of both edges.
  // 99.6 also covers a room that reads its CO₂ limit but is a ppm short, and so needs 99.67.
  claim if 99.6 <= output <= 1e9 { result == 100 }
  claim output >= 0.4 or result == 0

  output.round().to_int_clamped(0, 100)
}

expect Thermostat.new().demand(Air { temperature: 23.0, co2: 700.0 }, Targets {})
  == Demand { cooling: 29 }

expect Thermostat.new().demand(Air { temperature: 12.0, co2: 850.0 }, Targets {})
  == Demand { heating: 100, fresh_air: 50 }

test "cooling fades out below the target, and heating above it" {
  (error, cooling) = each((2.0, 80.0), (0.0, 80.0), (-0.225, 50.0), (-0.45, 0.0), (-2.0, 0.0))
  expect faded(80.0, error) == cooling
  expect faded(-80.0, -error) == -cooling
}

test "a demand stays put while it's near what the room needs" {
  (before, after) = each((0, 29), (29, 29), (30, 30), (31, 31), (100, 31))
  (cooled, heated) = (Demand { cooling: before }, Demand { heating: before })
  expect Thermostat { asked: cooled }.demand(Air { temperature: 23.0, co2: 500.0 }, Targets {})
    == Demand { cooling: after }
  expect Thermostat { asked: heated }.demand(Air { temperature: 21.0, co2: 500.0 }, Targets {})
    == Demand { heating: after }

  aired = Demand { fresh_air: before }
  expect Thermostat { asked: aired }.demand(Air { temperature: 22.0, co2: 787.0 }, Targets {})
    == Demand { fresh_air: after }
}

// Made-up weather, which is the same every day.
import math { tau }
import ./building { Room }
import ./measures { Temperature }

pub const usual_mean: Temperature = 140

const daily_swing = 6.0  // degrees on either side of the mean
const warmest_hour = 15.0
const hours_of_sun = 8.0  // on any one room

// `hour` is the time of day, from 0 to 24.
pub fn outdoor_temperature(mean: Temperature, hour: F64) -> Temperature {
  swing = daily_swing * (tau * (hour - warmest_hour) / 24.0).cos()
  measures.thermometer(measures.celsius(mean) + swing)
}

// The heat that comes in through a room's windows, in W.
pub fn sun(room: Room, hour: F64) -> F64 {
  from_peak = (hour - room.sunniest_hour) / (hours_of_sun / 2.0)
  room.sun * max(1.0 - from_peak * from_peak, 0.0)
}

expect sun(:lobby, 9.5) == 1200.0 and sun(:corner, 9.5) == 0.0
expect outdoor_temperature(140, 15.0) == 200
expect outdoor_temperature(140, 3.0) == 80

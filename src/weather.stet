// Made-up weather, which is the same every day.
import math { tau }
import ./measures { Temperature }

pub const usual_mean: Temperature = 140

const daily_swing = 6.0  // degrees on either side of the mean
const warmest_hour = 15.0

// `hour` is the time of day, from 0 to 24.
pub fn outdoor_temperature(mean: Temperature, hour: F64) -> Temperature {
  swing = daily_swing * (tau * (hour - warmest_hour) / 24.0).cos()
  measures.thermometer(measures.celsius(mean) + swing)
}

expect outdoor_temperature(140, 15.0) == 200
expect outdoor_temperature(140, 3.0) == 80

// The whole-number quantities that sensors read and commands set.

pub type Percent = Int where 0 <= it <= 100

// Tenths of a degree Celsius.
pub type Temperature = Int where -1000 <= it <= 2000

pub fn fraction(percent: Percent) -> F64 { F64(percent) / 100.0 }

// Maps 0 to 100 onto `from` to 100.
pub fn scale(percent: Percent, from: Percent) -> Percent { from + (100 - from) * percent / 100 }

pub fn celsius(temperature: Temperature) -> F64 { F64(temperature) / 10.0 }

// What a thermometer shows for `degrees` Celsius.
pub fn thermometer(degrees: F64) -> Temperature {
  claim -101.0 <= degrees <= 201.0 and (degrees - F64(result) / 10.0).abs() <= 0.0501

  Temperature.of(whole(degrees * 10.0)) else panic("nothing in the building gets that hot or cold")
}

pub fn whole(amount: F64) -> Int {
  claim if 0 < result < 1_000_000 { F64(result) - 1.0 <= amount <= F64(result) + 1.0 }
  claim if amount == 0.0 { result == 0 }

  amount.round().to_int() else panic("the simulation's numbers are finite")
}

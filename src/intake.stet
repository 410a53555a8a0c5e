// Decides how much outdoor air to take in.
import ./measures { Percent, Temperature }

const least_ventilation = 10

// Ventilation gives way before the mix gets cold enough to threaten the coils.
const coldest_mix = 70

// The share of outdoor air that keeps the stalest room fresh.
pub fn for_ventilation(
  fresh_air: Percent,
  outdoor: Temperature,
  returning: Temperature,
) -> Percent {
  wanted = measures.scale(fresh_air, from: least_ventilation)
  min(wanted, most_before(coldest_mix, outdoor, returning))
}

// The most outdoor air that can be mixed in without taking the mix below `floor`.
fn most_before(floor: Temperature, outdoor: Temperature, returning: Temperature) -> Percent {
  if outdoor >= floor { return 100 }
  if returning <= floor { return 0 }
  100 * (returning - floor) / (returning - outdoor)
}

expect for_ventilation(0, 300, 220) == 10
expect for_ventilation(100, 300, 220) == 100
expect for_ventilation(100, -80, 220) == 50

// Decides how much outdoor air to take in.
import ./measures { Percent, Temperature }

const least_ventilation = 10

// Ventilation gives way before the mix gets cold enough to threaten the coils.
const coldest_mix = 70

// Outdoor air has to be more than a degree cooler than the return air to be worth cooling with.
// It's phased in over the next two degrees, so that the damper doesn't swing at the changeover.
const least_advantage = 10
const full_advantage = 30

// The share of outdoor air that keeps the stalest room fresh.
pub fn for_ventilation(
  fresh_air: Percent,
  outdoor: Temperature,
  returning: Temperature,
) -> Percent {
  wanted = measures.scale(fresh_air, from: least_ventilation)
  min(wanted, most_before(coldest_mix, outdoor, returning))
}

// The share of outdoor air that brings the mix nearest to `supply_target`, or 0 if it can't help.
pub fn for_cooling(
  supply_target: Temperature,
  outdoor: Temperature,
  returning: Temperature,
) -> Percent {
  advantage = returning - outdoor
  if advantage <= least_advantage { return 0 }
  phased_in = 100 * (advantage - least_advantage) / (full_advantage - least_advantage)
  min(phased_in, most_before(supply_target, outdoor, returning))
}

// The most outdoor air that can be mixed in without taking the mix below `floor`.
fn most_before(floor: Temperature, outdoor: Temperature, returning: Temperature) -> Percent {
  if outdoor >= floor { return 100 }
  if returning <= floor { return 0 }
  100 * (returning - floor) / (returning - outdoor)
}

expect for_ventilation(0, 300, 220) == 10
expect for_ventilation(100, 300, 220) == 100
expect for_ventilation(100, -80, 220) == 50

expect for_cooling(160, 100, 220) == 50
expect for_cooling(160, 190, 220) == 100
expect for_cooling(160, 200, 220) == 50
expect for_cooling(160, 210, 220) == 0
expect for_cooling(160, 220, 220) == 0
expect for_cooling(220, 100, 220) == 0

// The unit's own sequence of operation: where it wants everything, given what the rooms ask for.
//
// Each room's damper and reheat follow that room's demand. The fan follows the greatest demand, the
// supply temperature follows the greatest for cooling, and ventilation follows the stalest room. So
// air that's cold enough for the hottest room is reheated for the others.
import ./building { PerRoom, Room }
import ./equipment { Positions }
import ./intake { Choice, Course, Situation }
import ./measures { Percent, Temperature }
import ./thermostat { Demand, Need }

const least_fan = 30
const least_room_damper = 20

const coldest_supply = 120
const coldest_neutral_supply = 160

// A coil is left alone while its air is this close to the target, so that its valve doesn't hunt.
const supply_tolerance = 4

pub data Readings {
  outdoor: Temperature,
  returning: Temperature,
  mixed: Temperature,
  heated_only: Temperature,  // the mixed air, after the heating coil alone
  cooled_only: Temperature,  // and after the cooling coil alone
  positions: Positions,
  course: Course,
  demands: PerRoom<Demand>,
}

// The room that asks the most of the unit, and what for.
pub data Driver { room: Room, need: Need, level: Percent }

pub data Plan {
  positions: Positions,
  supply_target: Temperature,
  // whether cooling calls for more outdoor air than ventilation needs
  is_free_cooling: Bool = false,
}

// The temperature of air that has `share` percent from outdoors, times 100.
spec fn mix(readings: Readings, share: Int) -> Int {
  intake.mix(readings.outdoor, readings.returning, share)
}

pub fn plan(readings: Readings) -> Plan {
  // Outdoor air is chosen for cooling only when a room wants cooling and that air is cooler than
  // the air it replaces. It's never so much that the mix would have to be heated again.
  claim if result.is_free_cooling {
    (any demand in readings.demands { demand.cooling > 0 })
      and readings.outdoor < readings.returning - 10
      and mix(readings, result.positions.outdoor_damper) >= 100 * result.supply_target
  }

  // Otherwise it takes in no more than the stalest room asks for.
  claim result.is_free_cooling or any demand in readings.demands {
    10 * result.positions.outdoor_damper <= 100 + 9 * demand.fresh_air
  }

  // Outdoor air that's three degrees cooler isn't passed over: any more would be too much. Only
  // a damper that was closing may stop one percent short of that.
  claim if readings.positions.fan > 0 and readings.outdoor <= readings.returning - 30 {
    more = result.positions.outdoor_damper + if readings.course.is_closing { 2 } else { 1 }
    more > 100 or mix(readings, more) < 100 * result.supply_target
  }

  // The unit never mixes in so much cold air as to fall below 7 °C.
  claim mix(readings, result.positions.outdoor_damper) >= 100 * min(readings.returning, 70)

  // With the fan stopped, it shuts the intake and both coils.
  claim if readings.positions.fan == 0 {
    result.positions.outdoor_damper == 0
      and result.positions.heating_valve == 0
      and result.positions.cooling_valve == 0
      and not result.is_free_cooling
  }

  // With the fan running, it takes in a tenth or more, unless that would fall below 7 °C.
  claim if readings.positions.fan > 0 and readings.returning > 70 and mix(readings, 10) >= 7000 {
    result.positions.outdoor_damper >= 10
  }

  // It heats only mixed air that's too cold, and cools only mixed air that's too warm.
  claim result.positions.heating_valve == 0 or readings.mixed < result.supply_target
  claim result.positions.cooling_valve == 0 or readings.mixed > result.supply_target

  // A valve opens further only while its own coil leaves that air short of the target.
  claim result.positions.heating_valve <= readings.positions.heating_valve
    or readings.heated_only < result.supply_target
  claim result.positions.cooling_valve <= readings.positions.cooling_valve
    or readings.cooled_only > result.supply_target

  // It never calls for both of its coils, nor for chilled water when no room wants cooling.
  claim result.positions.heating_valve == 0 or result.positions.cooling_valve == 0
  claim result.positions.cooling_valve == 0 or any demand in readings.demands { demand.cooling > 0 }

  // The fan's speed is set by the room that's named as driving the unit, and by no other.
  claim result.positions.fan == 30 + 70 * (driver(readings.demands)?.level else 0) / 100

  for_rooms = serve_rooms(readings.demands)
  cooling = greatest(readings.demands, demand => demand.cooling)
  usual_target = supply_target_for(cooling, readings.returning)

  // With no air moving, the intake and both coils stay shut.
  if readings.positions.fan == 0 {
    return Plan { positions: for_rooms, supply_target: usual_target }
  }

  situation = intake_situation(readings, wants_cooling: cooling > 0)
  Choice { supply_target, damper, is_free_cooling } = intake.choose(situation, usual_target)
  needs_chilled_water = situation.wants_cooling and not intake.suffices(situation, supply_target)
  positions = Positions {
    ..for_rooms,
    outdoor_damper: damper,
    heating_valve: heating_valve(readings, supply_target),
    cooling_valve: if needs_chilled_water { cooling_valve(readings, supply_target) } else { 0 },
  }

  Plan { positions, supply_target, is_free_cooling }
}

// ## The rooms

// Sets the fan, and each room's damper and reheat. The intake and the coils are left shut.
fn serve_rooms(demands: PerRoom<Demand>) -> Positions {
  Positions {
    fan: measures.scale(driver(demands)?.level else 0, from: least_fan),
    room_dampers: building.per_room(
      room => measures.scale(demands[Int(room)].level(), from: least_room_damper)
    ),
    reheat_valves: building.per_room(room => demands[Int(room)].heating),
  }
}

// The need that a room asks the most for, with a tie going to cooling, and then to heating.
spec fn is_first_need(need: Need, demand: Demand) -> Bool {
  Demand { cooling, heating, fresh_air } = demand
  match need {
    :cooling => cooling >= heating and cooling >= fresh_air
    :heating => heating > cooling and heating >= fresh_air
    :fresh_air => fresh_air > cooling and fresh_air > heating
  }
}

// Returns none if no room asks for anything. A tie goes to the first room, and its first need.
pub fn driver(demands: PerRoom<Demand>) -> Driver? {
  claim if result is some(named) {
    named.level > 0 and demands[Int(named.room)].of(named.need) == named.level
  }

  claim every demand in demands {
    most = result?.level else 0
    demand.cooling <= most and demand.heating <= most and demand.fresh_air <= most
  }

  claim if result is some(named) {
    (every at in 0..Int(named.room) { demands[at].level() < named.level })
      and is_first_need(named.need, demands[Int(named.room)])
  }

  var leader: Driver? = none
  for room in Room.all {
    for need in Need.all {
      level = demands[Int(room)].of(need)
      if level > (leader?.level else 0) { leader = Driver { room, need, level } }
    }
  }

  leader
}

fn greatest(demands: PerRoom<Demand>, part: fn(Demand) -> Percent) -> Percent {
  var most: Percent = 0
  for demand in demands { most = max(most, part(demand)) }
  most
}

// ## The supply air

// With no call for cooling, the supply is as warm as the air that comes back.
fn supply_target_for(cooling: Percent, returning: Temperature) -> Temperature {
  neutral = max(returning, coldest_neutral_supply)
  neutral - (neutral - coldest_supply) * cooling / 100
}

fn intake_situation(readings: Readings, wants_cooling: Bool) -> Situation {
  Situation {
    outdoor: readings.outdoor,
    returning: readings.returning,
    fresh_air: greatest(readings.demands, demand => demand.fresh_air),
    wants_cooling,
    damper: readings.positions.outdoor_damper,
    course: readings.course,
  }
}

fn heating_valve(readings: Readings, supply_target: Temperature) -> Percent {
  if readings.mixed >= supply_target { return 0 }
  trim(readings.positions.heating_valve, shortfall: supply_target - readings.heated_only)
}

fn cooling_valve(readings: Readings, supply_target: Temperature) -> Percent {
  if readings.mixed <= supply_target { return 0 }
  trim(readings.positions.cooling_valve, shortfall: readings.cooled_only - supply_target)
}

// Nudges a coil's valve, given how much more the coil has to do. The tolerance applies only here.
// If it also decided when a valve is shut, the valve would flick at its edge.
fn trim(valve: Percent, shortfall: Int) -> Percent {
  if shortfall > supply_tolerance { return min(valve + 1, 100) }
  if shortfall < -supply_tolerance { return max(valve - 1, 0) }
  valve
}

expect driver([Demand {}; building.room_count]) is none

expect driver([Demand { heating: 40, fresh_air: 40 }; building.room_count])
  == Driver { room: :lobby, need: :heating, level: 40 }

expect driver([Demand { cooling: 40, heating: 40, fresh_air: 40 }; building.room_count])
  == Driver { room: :lobby, need: :cooling, level: 40 }
